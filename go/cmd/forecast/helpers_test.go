package main

import (
	"os"
	"os/exec"
	"path/filepath"
	"strings"
	"testing"
)

// printed returns the forecast for a scenario that has to be accepted.
func printed(t *testing.T, given string) string {
	t.Helper()
	var out strings.Builder
	if err := forecast(strings.NewReader(given), &out); err != nil {
		t.Fatalf("got error %v from:\n%s", err, given)
	}
	return out.String()
}

// refusal returns the message for a scenario that has to be refused with nothing printed.
func refusal(t *testing.T, given string) string {
	t.Helper()
	var out strings.Builder
	err := forecast(strings.NewReader(given), &out)
	if err == nil || out.Len() > 0 {
		t.Fatalf("got error %v and output %q from:\n%s", err, &out, given)
	}
	return err.Error()
}

func equals(got, want string) bool { return got == want }

// expectText checks some text by a comparison such as equals or strings.Contains.
func expectText(t *testing.T, got string, matches func(got, want string) bool, want string) {
	t.Helper()
	if !matches(got, want) {
		t.Errorf("got:\n%s\nwhich doesn't match:\n%s", got, want)
	}
}

// projectFile reads a file by its path from the project's top folder.
func projectFile(t *testing.T, path string) string {
	t.Helper()
	text, err := os.ReadFile(filepath.Join("../../..", path))
	if err != nil {
		t.Fatal(err)
	}
	return string(text)
}

// buildCaller returns the path of the built program, for what only a process of its own can show.
func buildCaller(t *testing.T) string {
	t.Helper()
	program := filepath.Join(t.TempDir(), "forecast")
	if output, err := exec.Command("go", "build", "-buildvcs=false", "-o", program).CombinedOutput(); err != nil {
		t.Fatalf("%v\n%s", err, output)
	}
	return program
}
