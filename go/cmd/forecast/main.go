// Forecast reads a scenario in JSON, and prints an hourly timeline, what went wrong, how each
// cleanup turned out and how much of the data is dead.
package main

import (
	"bufio"
	"fmt"
	"io"
	"math"
	"os"

	"mergedebt"
)

const secondsPerRow = 3600

var allKeys = mergedebt.KeyRange{Start: 0, End: math.MaxInt64}

func main() {
	if len(os.Args) != 1 {
		fmt.Fprintln(os.Stderr, "usage: forecast < scenario.json")
		os.Exit(2)
	}
	if err := forecast(os.Stdin, os.Stdout); err != nil {
		fmt.Fprintln(os.Stderr, "forecast:", err)
		os.Exit(1)
	}
}

func forecast(in io.Reader, out io.Writer) error {
	given, err := readScenario(in)
	if err != nil {
		return err
	}
	simulation, err := mergedebt.New(given.Settings, given.existingData()...)
	if err != nil {
		return err
	}
	defer simulation.Close()

	timeline, err := runPhases(simulation, given.Phases)
	if err != nil {
		return err
	}
	report, err := simulation.Report()
	if err != nil {
		return err
	}
	space, err := simulation.Space(allKeys)
	if err != nil {
		return err
	}
	simulation.Close() // Printing makes garbage, which needs the room.

	text := bufio.NewWriter(out)
	fmt.Fprintln(text, formatTimeline(timeline))
	printReport(text, report, given.changesDiskSize())
	text.WriteString(formatSpace(space))
	return text.Flush()
}

// runPhases returns a snapshot for the start of each hour, and one for the end.
func runPhases(simulation *mergedebt.Simulation, phases []scenarioPhase) ([]mergedebt.Snapshot, error) {
	now, err := simulation.Snapshot()
	if err != nil {
		return nil, err
	}
	var timeline []mergedebt.Snapshot
	for i, phase := range phases {
		if phase.DiskBytes != nil {
			if err := simulation.SetDiskBytes(*phase.DiskBytes); err != nil {
				return nil, fmt.Errorf("phases[%d]: %w", i, err)
			}
			if now, err = simulation.Snapshot(); err != nil {
				return nil, err
			}
		}
		for j, keys := range phase.Cleanups {
			if err := simulation.RequestCleanup(keys); err != nil {
				return nil, fmt.Errorf("phases[%d]: cleanups[%d]: %w", i, j, err)
			}
		}
		// A negative length is passed on, for Run to refuse.
		for left := phase.Seconds; left != 0; {
			if now.Second%secondsPerRow == 0 {
				timeline = append(timeline, now)
			}
			step := min(left, secondsPerRow-now.Second%secondsPerRow)
			if err := simulation.Run(phase.part(step)); err != nil {
				return nil, fmt.Errorf("phases[%d]: %w", i, err)
			}
			if now, err = simulation.Snapshot(); err != nil {
				return nil, err
			}
			left -= step
		}
	}
	return append(timeline, now), nil
}
