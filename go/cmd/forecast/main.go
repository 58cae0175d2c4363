// Forecast reads a scenario in JSON, and prints an hourly timeline, what went wrong, how each
// cleanup turned out and how much of the data is dead.
package main

import (
	"bufio"
	"encoding/json"
	"errors"
	"fmt"
	"io"
	"math"
	"os"
	"slices"

	"mergedebt"
)

const secondsPerRow = 3600

var allKeys = mergedebt.KeyRange{Start: 0, End: math.MaxInt64}

type scenario struct {
	// Any that are left out have their defaults, but disk_bytes is required.
	Settings mergedebt.Settings `json:"settings"`
	Existing []scenarioData     `json:"existing"`
	Phases   []scenarioPhase    `json:"phases"`
}

type scenarioData struct {
	mergedebt.ExistingData
	// This is read in place of Level, to tell a 0 from one that was forgotten.
	GivenLevel *int64 `json:"level"`
}

type scenarioPhase struct {
	mergedebt.Phase
	// This is read in place of DiskBytesPerSecond, for the same reason.
	GivenSpeed *int64 `json:"disk_bytes_per_second"`
	// If it's given, the disk's size is set once, at its start.
	DiskBytes *int64 `json:"disk_bytes"`
	// These are requested once, at its start.
	Cleanups []mergedebt.KeyRange `json:"cleanups"`
}

func (s scenario) existingData() ([]mergedebt.ExistingData, error) {
	var existing []mergedebt.ExistingData
	for i, entry := range s.Existing {
		if entry.GivenLevel == nil {
			return nil, fmt.Errorf("existing[%d].level is missing", i)
		}
		entry.Level = *entry.GivenLevel
		existing = append(existing, entry.ExistingData)
	}
	return existing, nil
}

// completePhases sets each phase's speed, or finds what was forgotten before any phase has run.
func (s *scenario) completePhases() error {
	for i, phase := range s.Phases {
		if phase.Seconds == 0 {
			return fmt.Errorf("phases[%d]: seconds is missing or 0", i)
		}
		if phase.GivenSpeed == nil {
			return fmt.Errorf("phases[%d]: disk_bytes_per_second is missing", i)
		}
		s.Phases[i].DiskBytesPerSecond = *phase.GivenSpeed
	}
	return nil
}

func (s scenario) changesDiskSize() bool {
	return slices.ContainsFunc(s.Phases, func(phase scenarioPhase) bool {
		return phase.DiskBytes != nil && *phase.DiskBytes != s.Settings.DiskBytes
	})
}

func main() {
	if len(os.Args) != 1 {
		fmt.Fprintln(os.Stderr, "usage: forecast < scenario.json")
		os.Exit(2)
	}
	if err := forecast(os.Stdin, os.Stdout); err != nil {
		fmt.Fprintln(os.Stderr, "forecast:", err)
		os.Exit(1)
	}
}

func forecast(in io.Reader, out io.Writer) error {
	given, err := readScenario(in)
	if err != nil {
		return fmt.Errorf("reading the scenario: %w", err)
	}
	existing, err := given.existingData()
	if err != nil {
		return err
	}
	if err := given.completePhases(); err != nil {
		return err
	}
	simulation, err := mergedebt.New(given.Settings, existing...)
	if err != nil {
		return err
	}
	defer simulation.Close()

	timeline, err := runPhases(simulation, given.Phases)
	if err != nil {
		return err
	}
	report, err := simulation.Report()
	if err != nil {
		return err
	}
	space, err := simulation.Space(allKeys)
	if err != nil {
		return err
	}
	simulation.Close() // Printing makes garbage, which needs the room.

	text := bufio.NewWriter(out)
	fmt.Fprintln(text, formatTimeline(timeline))
	printReport(text, report, given.changesDiskSize())
	text.WriteString(formatSpace(space))
	return text.Flush()
}

func readScenario(in io.Reader) (scenario, error) {
	given := scenario{Settings: mergedebt.DefaultSettings(0)}
	decoder := json.NewDecoder(in)
	decoder.DisallowUnknownFields()
	if err := decoder.Decode(&given); err != nil {
		return scenario{}, err
	}
	if _, err := decoder.Token(); err != io.EOF {
		return scenario{}, errors.New("there's more text after its end")
	}
	return given, nil
}

// runPhases returns a snapshot for the start of each hour, and one for the end.
func runPhases(simulation *mergedebt.Simulation, phases []scenarioPhase) ([]mergedebt.Snapshot, error) {
	now, err := simulation.Snapshot()
	if err != nil {
		return nil, err
	}
	var timeline []mergedebt.Snapshot
	for i, phase := range phases {
		if phase.DiskBytes != nil {
			if err := simulation.SetDiskBytes(*phase.DiskBytes); err != nil {
				return nil, fmt.Errorf("phases[%d]: %w", i, err)
			}
			if now, err = simulation.Snapshot(); err != nil {
				return nil, err
			}
		}
		for j, keys := range phase.Cleanups {
			if err := simulation.RequestCleanup(keys); err != nil {
				return nil, fmt.Errorf("phases[%d]: cleanups[%d]: %w", i, j, err)
			}
		}
		for left := phase.Seconds; left != 0; left -= phase.Seconds {
			if now.Second%secondsPerRow == 0 {
				timeline = append(timeline, now)
			}
			phase.Seconds = min(left, secondsPerRow-now.Second%secondsPerRow)
			if err := simulation.Run(phase.Phase); err != nil {
				return nil, fmt.Errorf("phases[%d]: %w", i, err)
			}
			if now, err = simulation.Snapshot(); err != nil {
				return nil, err
			}
		}
	}
	return append(timeline, now), nil
}
