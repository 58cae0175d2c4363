package main

import (
	"bufio"
	"fmt"
	"strings"

	"mergedebt"
)

const barWidth = 20

var explanations = map[mergedebt.Cause]string{
	mergedebt.SlowFlush:  "writes outran the disk",
	mergedebt.SlowMerges: "merging fell behind",
	mergedebt.NoRoom:     "the disk had no room",
}

var outcomes = map[mergedebt.CleanupState]string{
	mergedebt.CleanupWaiting:   "is waiting to begin",
	mergedebt.CleanupRunning:   "is still running",
	mergedebt.CleanupDone:      "was done",
	mergedebt.CleanupOutOfRoom: "ran out of room",
}

func formatTimeline(timeline []mergedebt.Snapshot) string {
	const row = "%9s  %-20s  %10s  %10s  %14v\n"
	var text strings.Builder
	fmt.Fprintf(&text, row, "time", "disk", "used", "backlog", "waiting writes")
	for _, s := range timeline {
		filled := int(s.UsedBytes * barWidth / s.DiskBytes)
		bar := strings.Repeat("#", filled) + strings.Repeat(".", barWidth-filled)
		fmt.Fprintf(&text, row, clock(s.Second), bar, size(s.UsedBytes), size(s.BacklogBytes), s.WaitingWrites)
	}
	return text.String()
}

// There may be so many stalls that their text wouldn't fit in the memory limit.
func printReport(text *bufio.Writer, report mergedebt.Report, wasResized bool) {
	text.WriteString(formatEvent("Peak space", report.Peak))
	if report.ShortOfRoom != nil {
		text.WriteString(formatEvent("First short of room", *report.ShortOfRoom))
	}
	if report.Full != nil {
		name := "Disk full for good"
		if len(report.Cleanups) > 0 || wasResized {
			name = "Disk first full" // A cleanup or a larger disk may rescue it.
		}
		text.WriteString(formatEvent(name, *report.Full))
	}
	for _, stall := range report.Stalls {
		text.WriteString(formatStall(stall))
	}
	if len(report.Stalls) == 0 {
		text.WriteString("No write stalls\n")
	}
	for _, cleanup := range report.Cleanups {
		text.WriteString(formatCleanup(cleanup))
	}
}

func formatCleanup(cleanup mergedebt.Cleanup) string {
	text := fmt.Sprintf("Cleanup of %d..%d %s", cleanup.Keys.Start, cleanup.Keys.End, outcomes[cleanup.State])
	if cleanup.EndedSecond != nil {
		text += " at " + clock(*cleanup.EndedSecond)
	}
	if cleanup.BeganSecond != nil {
		text += fmt.Sprintf("\n  began at %s; read and wrote %s; freed %s",
			clock(*cleanup.BeganSecond), size(cleanup.WorkBytes), size(cleanup.FreedBytes))
	}
	return text + "\n"
}

func formatSpace(space mergedebt.Space) string {
	return fmt.Sprintf("At the end, %s is live and %s is dead\n", size(space.LiveBytes), size(space.DeadBytes))
}

func formatStall(stall mergedebt.Stall) string {
	length := "still going after"
	if stall.IsOver {
		length = "lasted"
	}
	text := formatEvent("Write stall", stall.Start) +
		fmt.Sprintf("  %s; %s %s; longest wait %s",
			explanations[stall.Cause], length, clock(stall.Seconds), clock(stall.LongestWaitSeconds))
	if stall.SecondsWithoutRoom > 0 {
		text += "; short of room for " + clock(stall.SecondsWithoutRoom)
	}
	return text + "\n"
}

func formatEvent(name string, s mergedebt.Snapshot) string {
	var levels []string
	for number, level := range s.Levels {
		if level.BacklogBytes > 0 {
			levels = append(levels, fmt.Sprintf("L%d %s", number, size(level.BacklogBytes)))
		}
	}
	backlog := "no backlog"
	if len(levels) > 0 {
		backlog = fmt.Sprintf("backlog %s: %s", size(s.BacklogBytes), strings.Join(levels, ", "))
	}
	return fmt.Sprintf("%s at %s, with %s used\n  %s\n", name, clock(s.Second), size(s.UsedBytes), backlog)
}

func clock(seconds int64) string {
	return fmt.Sprintf("%d:%02d:%02d", seconds/3600, seconds/60%60, seconds%60)
}

func size(bytes int64) string {
	text, amount := fmt.Sprintf("%d B", bytes), float64(bytes)
	for _, unit := range []string{"KiB", "MiB", "GiB", "TiB", "PiB"} {
		if amount /= 1024; amount >= 1 {
			text = fmt.Sprintf("%.1f %s", amount, unit)
		}
	}
	return text
}
