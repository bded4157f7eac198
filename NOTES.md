# Notes

## Open questions about the spec
- **Should an error that arrives after its trace was dropped be stored?** The spec says that late spans follow the remembered decision, so it's dropped too, and counted. To make that rare, a trace that still lacks a parent waits much longer than one that looks whole.
- **How long is a decision remembered?** Memory is finite, so until the decisions outgrow a budget that the caller sets. A span that comes after that starts a new trace, which is judged by itself.
- **What are "slow" and "unusually shaped"?** The spec doesn't say. README.md gives the meanings that were chosen, and their numbers are settings.

## Rules that must always hold
1. If a request failed, and the error arrived before its trace was decided, I get that trace, however short memory was.
2. A span that comes late goes where the rest of its trace went.
3. Correcting clocks never makes a span longer or shorter.
4. A trace that I get has every span that arrived for it, once, however tangled their parents are.
5. Whether a trace is in the sample depends on its id alone, so every collector and every run agrees.
6. The critical path accounts for all of the request's time, and for none of it twice.
7. The spans that are waiting never take more memory than I allowed, once a call has returned.
