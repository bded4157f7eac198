// Assembles spans into request traces, and keeps the traces that are worth storing.
