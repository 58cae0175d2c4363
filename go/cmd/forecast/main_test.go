package main

import (
	"encoding/json"
	"fmt"
	"maps"
	"os/exec"
	"regexp"
	"slices"
	"strings"
	"testing"

	"mergedebt"
)

func TestPrintsADiskThatFills(t *testing.T) {
	const given = `{
		"settings": {"disk_bytes": 350, "value_bytes": 10, "buffer_bytes": 100, "merge_at_files": 2},
		"phases": [{"seconds": 3700, "disk_bytes_per_second": 10000, "streams": [
			{"action": "write", "order": "sequential", "keys": {"start": 0, "end": 1000}, "per_second": 10}
		]}]
	}`
	const want = `     time  disk                        used     backlog  waiting writes
  0:00:00  ....................         0 B         0 B               0
  1:00:00  #################...       300 B       300 B           35950
  1:01:40  #################...       300 B       300 B           36950

Peak space at 0:00:02, with 300 B used
  backlog 200 B: L0 200 B
First short of room at 0:00:01, with 200 B used
  backlog 200 B: L0 200 B
Disk full for good at 0:00:03, with 300 B used
  backlog 300 B: L0 300 B
Write stall at 0:00:05, with 300 B used
  backlog 300 B: L0 300 B
  the disk had no room; still going after 1:01:35; longest wait 1:01:35; short of room for 1:01:35
At the end, 300 B is live and 0 B is dead
`
	expectText(t, printed(t, given), equals, want)
}

func TestPrintsAStallThatEnded(t *testing.T) {
	const given = `{
		"settings": {"disk_bytes": 10000, "value_bytes": 10, "tombstone_bytes": 1, "buffer_bytes": 100,
			"file_bytes": 100, "level_count": 4, "base_level_bytes": 1000},
		"phases": [
			{"seconds": 5, "disk_bytes_per_second": 0, "streams": [
				{"action": "write", "order": "sequential", "keys": {"start": 0, "end": 100}, "per_second": 10}
			]},
			{"seconds": 1, "disk_bytes_per_second": 10000}
		]
	}`
	const want = `

Peak space at 0:00:05, with 900 B used
  backlog 400 B: L0 400 B
Write stall at 0:00:02, with 100 B used
  no backlog
  writes outran the disk; lasted 0:00:03; longest wait 0:00:03
At the end, 500 B is live and 0 B is dead
`
	expectText(t, printed(t, given), strings.HasSuffix, want)
}

// oneValue has a single value in level 1, and no phases.
func oneValue(settings string) string {
	return fmt.Sprintf(`{
		"settings": {%s},
		"existing": [{"level": 1, "keys": {"start": 0, "end": 1}, "values": 1}]
	}`, settings)
}

const oneValueOnHalfTheDisk = `     time  disk                        used     backlog  waiting writes
  0:00:00  ##########..........     1.0 KiB         0 B               0

Peak space at 0:00:00, with 1.0 KiB used
  no backlog
No write stalls
At the end, 1.0 KiB is live and 0 B is dead
`

func TestPrintsOneRowIfThereAreNoPhases(t *testing.T) {
	expectText(t, printed(t, oneValue(`"disk_bytes": 2048`)), equals, oneValueOnHalfTheDisk)
}

func TestPrintsTheLargestDiskWhenItIsFull(t *testing.T) {
	text := printed(t, oneValue(fmt.Sprintf(`"disk_bytes": %[1]d, "value_bytes": %[1]d, "file_bytes": %[1]d`, 1<<56)))
	expectText(t, text, strings.Contains, "  0:00:00  ####################    64.0 PiB")
	expectText(t, text, strings.HasSuffix, "At the end, 64.0 PiB is live and 0 B is dead\n")
}

func TestTheProgramPrintsAForecastOrSaysWhyNot(t *testing.T) {
	const noSpeed = `{
		"settings": {"disk_bytes": 0},
		"existing": [{%s "keys": {"start": 0, "end": 1}}],
		"phases": [{"seconds": 1}]
	}`
	program := buildCaller(t)
	for name, c := range map[string]struct {
		given          string
		args           []string
		stdout, stderr string
		exitCode       int
	}{
		"the largest memory limit": {
			given:  oneValue(`"disk_bytes": 2048, "memory_limit": 18446744073709551615`),
			stdout: oneValueOnHalfTheDisk,
		},
		"the least memory limit": {
			given:  oneValue(`"disk_bytes": 2048, "memory_limit": 1`),
			stderr: "forecast: the simulation ran out of memory (see memory_limit)\n", exitCode: 1,
		},
		"no level comes before no speed": {
			given:  fmt.Sprintf(noSpeed, ``),
			stderr: "forecast: existing[0].level is missing\n", exitCode: 1,
		},
		"no speed comes before a bad setting": {
			given:  fmt.Sprintf(noSpeed, `"level": 1,`),
			stderr: "forecast: phases[0]: disk_bytes_per_second is missing\n", exitCode: 1,
		},
		"an argument": {
			given: oneValue(`"disk_bytes": 2048`), args: []string{"scenario.json"},
			stderr: "usage: forecast < scenario.json\n", exitCode: 2,
		},
	} {
		t.Run(name, func(t *testing.T) {
			var stdout, stderr strings.Builder
			caller := exec.Command(program, c.args...)
			caller.Stdin, caller.Stdout, caller.Stderr = strings.NewReader(c.given), &stdout, &stderr
			if err := caller.Run(); caller.ProcessState.ExitCode() != c.exitCode {
				t.Errorf("got %v, want exit status %d", err, c.exitCode)
			}
			expectText(t, stdout.String(), equals, c.stdout)
			expectText(t, stderr.String(), equals, c.stderr)
		})
	}
}

func TestTheScenarioInTheReadmeRunsAsShown(t *testing.T) {
	example := regexp.MustCompile("(?s)<<'END'\n(.*?)END\n.*?```text\n(.*?)```")
	found := example.FindStringSubmatch(projectFile(t, "README.md"))
	if found == nil {
		t.Fatal("README.md has no scenario followed by its forecast")
	}
	expectText(t, printed(t, found[1]), equals, found[2])
}

func TestTheSaleStallsWritesHoursAfterItEnds(t *testing.T) {
	text := printed(t, projectFile(t, "go/scenarios/sale.json"))
	expectText(t, regexp.MustCompile(`Write stall at \d+`).FindString(text), equals, "Write stall at 6")
}

func TestThePurgeIsCleanedUpOnce(t *testing.T) {
	const want = `No write stalls
Cleanup of 0..500000000 was done at 25:45:33
  began at 25:23:20; read and wrote 520.9 GiB; freed 490.9 GiB
At the end, 477.7 GiB is live and 0 B is dead
`
	expectText(t, printed(t, projectFile(t, "go/scenarios/purge.json")), strings.HasSuffix, want)
}

func TestTheFullDiskIsEnlargedCleanedUpAndShrunk(t *testing.T) {
	text := printed(t, projectFile(t, "go/scenarios/resize.json"))
	for _, want := range []string{
		" 34:00:00  ##############......   500.0 GiB",
		" 36:00:00  ###########.........   288.1 GiB",
		"Disk first full at 32:04:12",
		"Cleanup of 0..300000000 ran out of room at 33:00:00",
		"Cleanup of 0..300000000 was done at 35:21:37",
	} {
		expectText(t, text, strings.Contains, want)
	}
}

func TestPrintsCleanupsOfAFullDisk(t *testing.T) {
	const given = `{
		"settings": {"disk_bytes": 400, "value_bytes": 10, "tombstone_bytes": 1, "buffer_bytes": 100, "file_bytes": 100},
		"existing": [
			{"level": 2, "keys": {"start": 0, "end": 30}, "values": 30},
			{"level": 1, "keys": {"start": 0, "end": 15}, "tombstones": 15},
			{"level": 1, "keys": {"start": 29, "end": 30}, "tombstones": 1}
		],
		"phases": [
			{"seconds": 1, "disk_bytes_per_second": 80, "streams": [
				{"action": "write", "order": "sequential", "keys": {"start": 100, "end": 200}, "per_second": 10}
			]},
			{"seconds": 2, "disk_bytes_per_second": 80,
				"cleanups": [{"start": 20, "end": 30}, {"start": 0, "end": 20}, {"start": 0, "end": 30}]}
		]
	}`
	const want = `Disk first full at 0:00:00, with 316 B used
  no backlog
No write stalls
Cleanup of 20..30 ran out of room at 0:00:01
  began at 0:00:01; read and wrote 0 B; freed 0 B
Cleanup of 0..20 is still running
  began at 0:00:01; read and wrote 160 B; freed 0 B
Cleanup of 0..30 is waiting to begin
At the end, 140 B is live and 176 B is dead
`
	expectText(t, printed(t, given), strings.HasSuffix, want)
}

// purgedScenario has 315 bytes of data on a disk of this size.
func purgedScenario(diskBytes int, phases string) string {
	return fmt.Sprintf(`{
		"settings": {"disk_bytes": %d, "value_bytes": 10, "tombstone_bytes": 1, "buffer_bytes": 100,
			"file_bytes": 100, "level_count": 4, "base_level_bytes": 1000},
		"existing": [
			{"level": 2, "keys": {"start": 0, "end": 30}, "values": 30},
			{"level": 1, "keys": {"start": 0, "end": 15}, "tombstones": 15}
		],
		"phases": [%s]
	}`, diskBytes, phases)
}

func threeHoursWithSizeInSecond(diskBytes int) string {
	return purgedScenario(630, fmt.Sprintf(`
		{"seconds": 3600, "disk_bytes_per_second": 80},
		{"seconds": 3600, "disk_bytes_per_second": 80, "disk_bytes": %d},
		{"seconds": 3600, "disk_bytes_per_second": 80}`, diskBytes))
}

func TestDrawsEachBarAgainstTheSizeAtItsMoment(t *testing.T) {
	const want = `     time  disk                        used     backlog  waiting writes
  0:00:00  ##########..........       315 B         0 B               0
  1:00:00  #####...............       315 B         0 B               0
  2:00:00  #####...............       315 B         0 B               0
  3:00:00  #####...............       315 B         0 B               0

`
	expectText(t, printed(t, threeHoursWithSizeInSecond(1260)), strings.HasPrefix, want)
}

func TestDrawsSizesThatAreSetAtTheStartOrBetweenRows(t *testing.T) {
	given := purgedScenario(630, `
		{"seconds": 1800, "disk_bytes_per_second": 0, "disk_bytes": 315},
		{"seconds": 1801, "disk_bytes_per_second": 0, "disk_bytes": 1260}`)
	const want = `     time  disk                        used     backlog  waiting writes
  0:00:00  ####################       315 B         0 B               0
  1:00:00  #####...............       315 B         0 B               0
  1:00:01  #####...............       315 B         0 B               0

`
	expectText(t, printed(t, given), strings.HasPrefix, want)
}

func TestARefusedSizeNamesItsPhase(t *testing.T) {
	for diskBytes, want := range map[int]string{
		0:   "phases[1]: disk_bytes must be from 1 to 72057594037927936, but is 0",
		314: "phases[1]: disk_bytes must be at least the 315 bytes in use, but is 314",
	} {
		expectText(t, refusal(t, threeHoursWithSizeInSecond(diskBytes)), equals, want)
	}
}

func TestADiskIsFullForGoodUnlessItsSizeChanges(t *testing.T) {
	const burst = `{"seconds": 1, "disk_bytes_per_second": 80, "streams": [
		{"action": "write", "order": "sequential", "keys": {"start": 100, "end": 200}, "per_second": 25}
	]}, `
	resized := func(diskBytes int) string {
		return fmt.Sprintf(`{"seconds": 1, "disk_bytes_per_second": 0, "disk_bytes": %d}`, diskBytes)
	}
	for later, want := range map[string]string{
		resized(400):                      "Disk full for good at 0:00:00",
		resized(1000):                     "Disk first full at 0:00:00",
		resized(401) + "," + resized(400): "Disk first full at 0:00:00",
	} {
		expectText(t, printed(t, purgedScenario(400, burst+later)), strings.Contains, want)
	}
}

func TestRefusesBadScenarios(t *testing.T) {
	for given, want := range map[string]string{
		`{}`:              "disk_bytes must be",
		`{} {}`:           "more text",
		`{"setting": {}}`: `unknown field "setting"`,

		`{"settings": {"disk_bytes": 1}, "phases": [{}]}`: "phases[0]: seconds is",

		`{"settings": {"disk_bytes": 1}, "phases": [{"seconds": -1, "disk_bytes_per_second": 0}]}`: "phases[0]: seconds must be",

		`{"settings": {"disk_bytes": 1}, "phases": [{"seconds": 1, "disk_bytes_per_second": 0, "cleanups": [{}]}]}`: "phases[0]: cleanups[0]: keys must",
	} {
		expectText(t, refusal(t, given), strings.Contains, want)
	}
}

func TestAForgottenLevelOrSpeedIsRefusedButZeroIsNot(t *testing.T) {
	const given = `{
		"settings": {"disk_bytes": 1932735283200},
		"existing": [{%s "keys": {"start": 0, "end": 1000000000}, "values": 1000000000}],
		"phases": [{"seconds": 7200, "disk_bytes_per_second": 419430400, "streams": [
			{"action": "write", "order": "random", "keys": {"start": 0, "end": 1000000000}, "per_second": 1000}
		]} %s]
	}`
	with := func(level, laterPhase string) string { return fmt.Sprintf(given, level, laterPhase) }
	const deep = `"level": 5,`

	expectText(t, refusal(t, with(``, ``)), equals, "existing[0].level is missing")
	expectText(t, printed(t, with(deep, ``)), strings.Contains, "962.8 GiB used")
	expectText(t, printed(t, with(deep, ``)), strings.Contains, "No write stalls")
	expectText(t, printed(t, with(`"level": 0,`, ``)), strings.Contains, "Disk full for good at 0:39:19")

	expectText(t, refusal(t, with(deep, `, {"seconds": 60}`)), equals, "phases[1]: disk_bytes_per_second is missing")
	expectText(t, printed(t, with(deep, `, {"seconds": 60, "disk_bytes_per_second": 0}`)), strings.Contains, "  2:01:00  #")
}

// Returns a struct's fields by their names in JSON.
func fieldsOf(t *testing.T, value any) map[string]any {
	var fields map[string]any
	text, err := json.Marshal(value)
	if err != nil || json.Unmarshal(text, &fields) != nil {
		t.Fatalf("%+v isn't an object", value)
	}
	return fields
}

// A field that's added later fails this until it's required, or listed here.
func TestOnlyFieldsThatCanMeanNoneMayBeLeftOut(t *testing.T) {
	optional := []string{"values", "tombstones", "read_bytes_per_second", "streams", "disk_bytes", "cleanups"}
	entry := fieldsOf(t, mergedebt.ExistingData{Keys: mergedebt.KeyRange{End: 1}})
	phase := fieldsOf(t, scenarioPhase{})
	maps.Copy(phase, fieldsOf(t, mergedebt.Phase{}))
	phase["seconds"], phase["disk_bytes_per_second"] = 1, 0

	for list, whole := range map[string]map[string]any{"existing": entry, "phases": phase} {
		for field := range whole {
			without, withNull := maps.Clone(whole), maps.Clone(whole)
			delete(without, field)
			withNull[field] = nil
			for _, partial := range []any{without, withNull} {
				given, _ := json.Marshal(map[string]any{"settings": map[string]int{"disk_bytes": 1}, list: []any{whole, partial}})
				if slices.Contains(optional, field) {
					printed(t, string(given))
					continue
				}
				message := refusal(t, string(given))
				expectText(t, message, strings.Contains, list+"[1]")
				expectText(t, message, strings.Contains, field)
			}
		}
	}
}
