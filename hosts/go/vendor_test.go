package tracer

import (
	"os"
	"os/exec"
	"path/filepath"
	"strings"
	"testing"
)

// readmeExample returns README.md's first Go example as a program.
func readmeExample() string {
	_, rest, _ := strings.Cut(string(must(os.ReadFile("../../README.md"))), "```go\n")
	example, _, _ := strings.Cut(rest, "```")
	return `package main; import ("fmt"; "log"; "time"; "tracer"); func main() {` + "\n" + example + "}\n"
}

// The original is removed first, so any file that the build needs and the vendored copy lacks shows.
func TestAVendoredCopyRunsTheExample(t *testing.T) {
	original, module := t.TempDir(), t.TempDir()
	run := func(args ...string) string {
		t.Helper()
		command := exec.Command("go", args...)
		command.Dir = module
		printed, err := command.CombinedOutput()
		if err != nil {
			t.Fatalf("go %v: %v\n%s", args, err, printed)
		}
		return string(printed)
	}

	expect(t, os.CopyFS(original, os.DirFS(".")), nil)
	expect(t, os.WriteFile(filepath.Join(module, "main.go"), []byte(readmeExample()), 0o644), nil)
	run("mod", "init", "example")
	run("mod", "edit", "-require", "tracer@v0.0.0", "-replace", "tracer="+original)
	run("mod", "vendor")

	expect(t, os.RemoveAll(original), nil)
	expect(t, run("run", "-mod=vendor", "."), "0 0\ntrue\n")
}
