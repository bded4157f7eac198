package tracer

import (
	"os"
	"os/exec"
	"path/filepath"
	"strings"
	"testing"
)

// readmeExamples returns README.md's Go program, with its other examples at the end of main.
func readmeExamples() string {
	var examples []string
	for _, rest := range strings.Split(string(must(os.ReadFile("../../README.md"))), "```go\n")[1:] {
		example, _, _ := strings.Cut(rest, "```")
		examples = append(examples, example)
	}
	program := strings.Replace(examples[0], "import (", `import ("encoding/json"`, 1)
	return strings.TrimSuffix(program, "}\n") + strings.Join(examples[1:], "") + "}\n"
}

// The original is removed first, so any file that the build needs and the vendored copy lacks shows.
func TestAVendoredCopyRunsTheExamples(t *testing.T) {
	original, module := t.TempDir(), t.TempDir()
	run := func(args ...string) string {
		t.Helper()
		command := exec.Command("go", args...)
		command.Dir = module
		printed, err := command.CombinedOutput()
		if err != nil {
			t.Fatalf("go %v: %v\n%s", args, err, printed)
		}
		return string(printed)
	}

	expect(t, os.CopyFS(original, os.DirFS(".")), nil)
	expect(t, os.WriteFile(filepath.Join(module, "main.go"), []byte(readmeExamples()), 0o644), nil)
	run("mod", "init", "example")
	run("mod", "edit", "-require", "tracer@v0.0.0", "-replace", "tracer="+original)
	run("mod", "vendor")

	expect(t, os.RemoveAll(original), nil)
	expect(t, run("run", "-mod=vendor", "."), "0 0\ntrue\n0 1\n")
}
