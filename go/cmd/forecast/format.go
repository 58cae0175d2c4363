package main

import (
	"fmt"
	"strings"

	"mergedebt"
)

const barWidth = 20

var explanations = map[mergedebt.Cause]string{
	mergedebt.SlowFlush:  "writes outran the disk",
	mergedebt.SlowMerges: "merging fell behind",
	mergedebt.NoRoom:     "the disk had no room",
}

func formatTimeline(timeline []mergedebt.Snapshot, diskBytes int64) string {
	const row = "%9s  %-20s  %10s  %10s  %14v\n"
	var text strings.Builder
	fmt.Fprintf(&text, row, "time", "disk", "used", "backlog", "waiting writes")
	for _, s := range timeline {
		filled := int(s.UsedBytes * barWidth / diskBytes)
		bar := strings.Repeat("#", filled) + strings.Repeat(".", barWidth-filled)
		fmt.Fprintf(&text, row, clock(s.Second), bar, size(s.UsedBytes), size(s.BacklogBytes), s.WaitingWrites)
	}
	return text.String()
}

func formatReport(report mergedebt.Report) string {
	var text strings.Builder
	text.WriteString(formatEvent("Peak space", report.Peak))
	if report.ShortOfRoom != nil {
		text.WriteString(formatEvent("First short of room", *report.ShortOfRoom))
	}
	if report.Full != nil {
		text.WriteString(formatEvent("Disk full for good", *report.Full))
	}
	for _, stall := range report.Stalls {
		text.WriteString(formatStall(stall))
	}
	if len(report.Stalls) == 0 {
		text.WriteString("No write stalls\n")
	}
	return text.String()
}

func formatStall(stall mergedebt.Stall) string {
	length := "still going after"
	if stall.IsOver {
		length = "lasted"
	}
	text := formatEvent("Write stall", stall.Start) +
		fmt.Sprintf("  %s; %s %s; longest wait %s",
			explanations[stall.Cause], length, clock(stall.Seconds), clock(stall.LongestWaitSeconds))
	if stall.SecondsWithoutRoom > 0 {
		text += "; short of room for " + clock(stall.SecondsWithoutRoom)
	}
	return text + "\n"
}

func formatEvent(name string, s mergedebt.Snapshot) string {
	var levels []string
	for number, level := range s.Levels {
		if level.BacklogBytes > 0 {
			levels = append(levels, fmt.Sprintf("L%d %s", number, size(level.BacklogBytes)))
		}
	}
	backlog := "no backlog"
	if len(levels) > 0 {
		backlog = fmt.Sprintf("backlog %s: %s", size(s.BacklogBytes), strings.Join(levels, ", "))
	}
	return fmt.Sprintf("%s at %s, with %s used\n  %s\n", name, clock(s.Second), size(s.UsedBytes), backlog)
}

func clock(seconds int64) string {
	return fmt.Sprintf("%d:%02d:%02d", seconds/3600, seconds/60%60, seconds%60)
}

func size(bytes int64) string {
	text, amount := fmt.Sprintf("%d B", bytes), float64(bytes)
	for _, unit := range []string{"KiB", "MiB", "GiB", "TiB", "PiB"} {
		if amount /= 1024; amount >= 1 {
			text = fmt.Sprintf("%.1f %s", amount, unit)
		}
	}
	return text
}
