package mergedebt_test

import (
	"fmt"
	"log"

	"mergedebt"
)

func Example() {
	simulation, err := mergedebt.New(mergedebt.DefaultSettings(500 << 30))
	if err != nil {
		log.Fatal(err)
	}
	defer simulation.Close()

	err = simulation.Run(mergedebt.Phase{
		Seconds:            12 * 3600,
		DiskBytesPerSecond: 200 << 20,
		ReadBytesPerSecond: 50 << 20,
		Streams: []mergedebt.Stream{{
			Action:    mergedebt.Write,
			Order:     mergedebt.Random,
			Keys:      mergedebt.KeyRange{Start: 0, End: 1_000_000_000},
			PerSecond: 5000,
		}},
	})
	if err != nil {
		log.Fatal(err)
	}

	report, err := simulation.Report()
	if err != nil {
		log.Fatal(err)
	}
	fmt.Printf("peak: %d GiB, with a backlog of %d GiB\n",
		report.Peak.UsedBytes>>30, report.Peak.BacklogBytes>>30)
	if len(report.Stalls) > 0 {
		first := report.Stalls[0]
		fmt.Printf("first stall: minute %d, %s, with a backlog of %d GiB\n",
			first.Start.Second/60, first.Cause, first.Start.BacklogBytes>>30)
	}
	// Output:
	// peak: 194 GiB, with a backlog of 158 GiB
	// first stall: minute 460, slow_merges, with a backlog of 95 GiB
}
