package mergedebt

// This file copies values between their Go and C forms.

// #include "library.h"
import "C"

import (
	"fmt"
	"unsafe"
)

var actions = map[Action]C.mergedebt_Action{
	Write:  C.mergedebt_Action_write,
	Delete: C.mergedebt_Action_delete,
}

var orders = map[Order]C.mergedebt_Order{
	Random:     C.mergedebt_Order_random,
	Sequential: C.mergedebt_Order_sequential,
}

var causes = map[C.mergedebt_Cause]Cause{
	C.mergedebt_Cause_slow_flush:  SlowFlush,
	C.mergedebt_Cause_slow_merges: SlowMerges,
	C.mergedebt_Cause_no_room:     NoRoom,
}

var cleanupStates = map[C.mergedebt_CleanupState]CleanupState{
	C.mergedebt_CleanupState_waiting:     CleanupWaiting,
	C.mergedebt_CleanupState_running:     CleanupRunning,
	C.mergedebt_CleanupState_done:        CleanupDone,
	C.mergedebt_CleanupState_out_of_room: CleanupOutOfRoom,
}

func settingsToC(s Settings) C.mergedebt_Settings {
	return C.mergedebt_Settings{
		disk_bytes:       C.int64_t(s.DiskBytes),
		value_bytes:      C.int64_t(s.ValueBytes),
		tombstone_bytes:  C.int64_t(s.TombstoneBytes),
		buffer_bytes:     C.int64_t(s.BufferBytes),
		file_bytes:       C.int64_t(s.FileBytes),
		level_count:      C.int64_t(s.LevelCount),
		base_level_bytes: C.int64_t(s.BaseLevelBytes),
		level_growth:     C.int64_t(s.LevelGrowth),
		merge_at_files:   C.int64_t(s.MergeAtFiles),
		stall_at_files:   C.int64_t(s.StallAtFiles),
		max_merges:       C.int64_t(s.MaxMerges),
		reader_percent:   C.int64_t(s.ReaderPercent),
	}
}

func settingsFromC(s C.mergedebt_Settings) Settings {
	return Settings{
		DiskBytes:      int64(s.disk_bytes),
		ValueBytes:     int64(s.value_bytes),
		TombstoneBytes: int64(s.tombstone_bytes),
		BufferBytes:    int64(s.buffer_bytes),
		FileBytes:      int64(s.file_bytes),
		LevelCount:     int64(s.level_count),
		BaseLevelBytes: int64(s.base_level_bytes),
		LevelGrowth:    int64(s.level_growth),
		MergeAtFiles:   int64(s.merge_at_files),
		StallAtFiles:   int64(s.stall_at_files),
		MaxMerges:      int64(s.max_merges),
		ReaderPercent:  int64(s.reader_percent),
	}
}

func keysToC(keys KeyRange) C.mergedebt_KeyRange {
	return C.mergedebt_KeyRange{start: C.int64_t(keys.Start), end: C.int64_t(keys.End)}
}

func keysFromC(keys C.mergedebt_KeyRange) KeyRange {
	return KeyRange{Start: int64(keys.start), End: int64(keys.end)}
}

func existingToC(existing []ExistingData) C.mergedebt_ExistingDataSlice {
	items := make([]C.mergedebt_ExistingData, len(existing))
	for i, entries := range existing {
		items[i] = C.mergedebt_ExistingData{
			level:      C.int64_t(entries.Level),
			keys:       keysToC(entries.Keys),
			values:     C.int64_t(entries.Values),
			tombstones: C.int64_t(entries.Tombstones),
		}
	}
	return C.mergedebt_ExistingDataSlice{data: unsafe.SliceData(items), size: C.size_t(len(items))}
}

// The result's streams are in Go's memory, so they have to be pinned before C is given its address.
func phaseToC(phase Phase) (C.mergedebt_Phase, error) {
	streams := make([]C.mergedebt_Stream, len(phase.Streams))
	for i, stream := range phase.Streams {
		action, ok := actions[stream.Action]
		if !ok {
			field := fmt.Sprintf("streams[%d].action", i)
			return C.mergedebt_Phase{}, &InputError{field, `must be "write" or "delete"`}
		}
		order, ok := orders[stream.Order]
		if !ok {
			field := fmt.Sprintf("streams[%d].order", i)
			return C.mergedebt_Phase{}, &InputError{field, `must be "random" or "sequential"`}
		}
		streams[i] = C.mergedebt_Stream{
			action:     action,
			order:      order,
			keys:       keysToC(stream.Keys),
			per_second: C.int64_t(stream.PerSecond),
		}
	}
	list := C.mergedebt_StreamList{data: unsafe.SliceData(streams), size: C.size_t(len(streams))}
	return C.mergedebt_Phase{
		seconds:               C.int64_t(phase.Seconds),
		disk_bytes_per_second: C.int64_t(phase.DiskBytesPerSecond),
		read_bytes_per_second: C.int64_t(phase.ReadBytesPerSecond),
		streams:               list,
	}, nil
}

func listFromC[From, To any](data *From, size C.size_t, convert func(From) To) []To {
	items := make([]To, size)
	for i, item := range unsafe.Slice(data, size) {
		items[i] = convert(item)
	}
	return items
}

func reportFromC(report *C.mergedebt_Report) Report {
	return Report{
		Stalls:      listFromC(report.stalls.data, report.stalls.size, stallFromC),
		Peak:        snapshotFromC(report.peak),
		ShortOfRoom: optionalSnapshotFromC(&report.short_of_room),
		Full:        optionalSnapshotFromC(&report.full),
		Cleanups:    listFromC(report.cleanups.data, report.cleanups.size, cleanupFromC),
	}
}

func cleanupFromC(cleanup C.mergedebt_Cleanup) Cleanup {
	return Cleanup{
		Keys:        keysFromC(cleanup.keys),
		State:       cleanupStates[cleanup.state],
		BeganSecond: optionalIntFromC(cleanup.began_second),
		EndedSecond: optionalIntFromC(cleanup.ended_second),
		WorkBytes:   int64(cleanup.work_bytes),
		FreedBytes:  int64(cleanup.freed_bytes),
	}
}

func optionalIntFromC(optional C.mergedebt_IntOrNone) *int64 {
	if !optional.is_some {
		return nil
	}
	value := int64(optional.value)
	return &value
}

func stallFromC(stall C.mergedebt_Stall) Stall {
	return Stall{
		Start:              snapshotFromC(stall.start),
		Cause:              causes[stall.cause],
		Seconds:            int64(stall.seconds),
		SecondsWithoutRoom: int64(stall.seconds_without_room),
		MostWaitingWrites:  int64(stall.most_waiting_writes),
		LongestWaitSeconds: int64(stall.longest_wait_seconds),
		IsOver:             bool(stall.is_over),
	}
}

// An absent value's pointers are garbage, so it mustn't be copied to where Go's collector looks.
func optionalSnapshotFromC(optional *C.mergedebt_SnapshotOrNone) *Snapshot {
	if !optional.is_some {
		return nil
	}
	snapshot := snapshotFromC(optional.value)
	return &snapshot
}

func snapshotFromC(s C.mergedebt_Snapshot) Snapshot {
	return Snapshot{
		Second:        int64(s.second),
		DiskBytes:     int64(s.disk_bytes),
		UsedBytes:     int64(s.used_bytes),
		BacklogBytes:  int64(s.backlog_bytes),
		Levels:        listFromC(s.levels.data, s.levels.size, levelFromC),
		RunningMerges: int64(s.running_merges),
		WaitingWrites: int64(s.waiting_writes),
		Totals: Totals{
			AcceptedWrites:  int64(s.totals.accepted_writes),
			FlushBytes:      int64(s.totals.flush_bytes),
			MergeBytes:      int64(s.totals.merge_bytes),
			ReadBytes:       int64(s.totals.read_bytes),
			MissedReadBytes: int64(s.totals.missed_read_bytes),
		},
	}
}

func levelFromC(level C.mergedebt_LevelStatus) LevelStatus {
	return LevelStatus{
		Files:        int64(level.files),
		Bytes:        int64(level.bytes),
		BacklogBytes: int64(level.backlog_bytes),
	}
}

func fileFromC(file C.mergedebt_FileStatus) File {
	return File{
		Level:      int64(file.level),
		Keys:       keysFromC(file.keys),
		Bytes:      int64(file.bytes),
		Values:     float64(file.values),
		Tombstones: float64(file.tombstones),
		IsMerging:  bool(file.is_merging),
	}
}

func inputErrorFromC(failure *C.mergedebt_InvalidInput) error {
	return &InputError{
		Field:  C.GoStringN(failure.field.data, C.int(failure.field.size)),
		Reason: C.GoStringN(failure.reason.data, C.int(failure.reason.size)),
	}
}
