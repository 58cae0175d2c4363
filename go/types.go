package mergedebt

// Settings describes a database and its disk. Start from [DefaultSettings].
// Levels are numbered from 0, which is the first.
type Settings struct {
	// The room that the database's files may use, until [Simulation.SetDiskBytes] changes it.
	DiskBytes int64 `json:"disk_bytes"`
	// What one write takes on disk, with its key and after compression.
	ValueBytes int64 `json:"value_bytes"`
	// What one deletion takes on disk until it's cleaned up.
	TombstoneBytes int64 `json:"tombstone_bytes"`
	// Writes collect in memory up to this size, and are then flushed as one file to level 0.
	BufferBytes int64 `json:"buffer_bytes"`
	// The size of the files that a merge writes.
	FileBytes int64 `json:"file_bytes"`
	// The number of levels, including level 0. The last may grow to any size.
	LevelCount int64 `json:"level_count"`
	// Level 1 is due for merging when it's larger than this.
	BaseLevelBytes int64 `json:"base_level_bytes"`
	// Each deeper level may hold this many times as much as the one above.
	LevelGrowth int64 `json:"level_growth"`
	// Level 0 is due for merging when it has this many files.
	MergeAtFiles int64 `json:"merge_at_files"`
	// Flushes wait while level 0 has this many files.
	StallAtFiles int64 `json:"stall_at_files"`
	// How many merges may run at once.
	MaxMerges int64 `json:"max_merges"`
	// The share of the disk's time that readers get when background work wants it too.
	ReaderPercent int64 `json:"reader_percent"`
	// The real memory that the simulation may use, in bytes, or 0 for no limit. A process with one
	// simulation stays within a quarter above this, plus 32 MiB. README.md says what that covers.
	MemoryLimit uint64 `json:"memory_limit"`
}

// KeyRange is the keys from Start up to, but not including, End. Keys are numbers that stand for
// the real keys in their sorted order, so a range's width is how many different keys it has.
type KeyRange struct {
	Start int64 `json:"start"`
	End   int64 `json:"end"`
}

// ExistingData is entries that are on the disk at the start, spread evenly over their keys. They
// make one file in level 0, where older ones are listed first. In another level they're cut into
// files as usual, and mustn't overlap the level's other data.
type ExistingData struct {
	Level      int64    `json:"level"`
	Keys       KeyRange `json:"keys"`
	Values     int64    `json:"values"`
	Tombstones int64    `json:"tombstones"`
}

// Action is what a stream does to its keys.
type Action string

const (
	Write  Action = "write"
	Delete Action = "delete"
)

// Order is how a stream chooses its keys.
type Order string

const (
	// Each key in the range is equally likely, so some are chosen more than once.
	Random Order = "random"
	// Keys are taken in turn, starting again at the end of the range. The stream carries on from
	// where earlier ones with the same action and keys stopped.
	Sequential Order = "sequential"
)

// Stream is a steady flow of writes or deletions.
type Stream struct {
	Action    Action   `json:"action"`
	Order     Order    `json:"order"`
	Keys      KeyRange `json:"keys"`
	PerSecond int64    `json:"per_second"`
}

// Phase is a stretch of time in which the workload and the disk's speed don't change.
type Phase struct {
	Seconds int64 `json:"seconds"`
	// What the disk can read and write in all.
	DiskBytesPerSecond int64 `json:"disk_bytes_per_second"`
	// What the application's readers want from the disk.
	ReadBytesPerSecond int64    `json:"read_bytes_per_second"`
	Streams            []Stream `json:"streams"`
}

// Report is what a simulation has found so far.
type Report struct {
	Stalls []Stall `json:"stalls"`
	// The first moment at which the most room was in use.
	Peak Snapshot `json:"peak"`
	// The first moment at which a flush or a merge was put off for want of room, if any.
	ShortOfRoom *Snapshot `json:"short_of_room"`
	// The first moment at which nothing more could be flushed, since no job had room to run, if any.
	// Only a later cleanup or a larger disk can change that.
	Full *Snapshot `json:"full"`
	// In the order requested.
	Cleanups []Cleanup `json:"cleanups"`
}

// CleanupState is how far a cleanup has got.
type CleanupState string

const (
	// It hasn't begun.
	CleanupWaiting CleanupState = "waiting"
	// It has begun, though its next merge may be waiting.
	CleanupRunning CleanupState = "running"
	CleanupDone    CleanupState = "done"
	// It gave up, since its next merge had no room and no job was left that could free any.
	CleanupOutOfRoom CleanupState = "out_of_room"
)

// Cleanup is a cleanup that was requested, and what has come of it.
type Cleanup struct {
	Keys  KeyRange     `json:"keys"`
	State CleanupState `json:"state"`
	// The whole seconds that had passed when it began, and when it ended, if it has.
	BeganSecond *int64 `json:"began_second"`
	EndedSecond *int64 `json:"ended_second"`
	// What its merges have read and written so far.
	WorkBytes int64 `json:"work_bytes"`
	// The inputs of its finished merges, less their outputs.
	FreedBytes int64 `json:"freed_bytes"`
}

// Cause is why writes have to wait. If a flush was held up, that stays the cause until flushes
// catch up.
type Cause string

const (
	// They arrive faster than the disk can flush them.
	SlowFlush Cause = "slow_flush"
	// Level 0 has too many files, because merging has fallen behind.
	SlowMerges Cause = "slow_merges"
	// A flush has no room, or level 0 has too many files while some merge has none.
	NoRoom Cause = "no_room"
)

// Stall is consecutive seconds that each ended with writes or deletions waiting.
type Stall struct {
	// The state as its first second ended, with the backlog behind it.
	Start Snapshot `json:"start"`
	// Why it began.
	Cause   Cause `json:"cause"`
	Seconds int64 `json:"seconds"`
	// How many of those seconds ended with a flush held up for want of room.
	SecondsWithoutRoom int64 `json:"seconds_without_room"`
	MostWaitingWrites  int64 `json:"most_waiting_writes"`
	LongestWaitSeconds int64 `json:"longest_wait_seconds"`
	// Whether the database has caught up.
	IsOver bool `json:"is_over"`
}

// Snapshot is the state of the database at one moment. Its writes include deletions.
type Snapshot struct {
	// The whole seconds that had passed.
	Second int64 `json:"second"`
	// The disk's size at that moment.
	DiskBytes int64 `json:"disk_bytes"`
	// The room for all files, and for the whole output of each running flush or merge.
	UsedBytes int64 `json:"used_bytes"`
	// The sum of the levels' backlogs.
	BacklogBytes  int64         `json:"backlog_bytes"`
	Levels        []LevelStatus `json:"levels"`
	RunningMerges int64         `json:"running_merges"`
	WaitingWrites int64         `json:"waiting_writes"`
	Totals        Totals        `json:"totals"`
}

// LevelStatus is the state of one level.
type LevelStatus struct {
	Files int64 `json:"files"`
	Bytes int64 `json:"bytes"`
	// What has to move down before the level stops being due for merging.
	BacklogBytes int64 `json:"backlog_bytes"`
}

// Totals is counts since the simulation began.
type Totals struct {
	AcceptedWrites int64 `json:"accepted_writes"`
	// What flushes wrote.
	FlushBytes int64 `json:"flush_bytes"`
	// What merges read and wrote.
	MergeBytes int64 `json:"merge_bytes"`
	// What readers got.
	ReadBytes int64 `json:"read_bytes"`
	// What readers wanted and didn't get.
	MissedReadBytes int64 `json:"missed_read_bytes"`
}

// File is one imaginary file.
type File struct {
	Level int64    `json:"level"`
	Keys  KeyRange `json:"keys"`
	Bytes int64    `json:"bytes"`
	// These two are expected numbers, and needn't be whole.
	Values     float64 `json:"values"`
	Tombstones float64 `json:"tombstones"`
	IsMerging  bool    `json:"is_merging"`
}

// Space is the expected size of some keys' entries in the finished files.
type Space struct {
	// The values that are their key's newest entry.
	LiveBytes int64 `json:"live_bytes"`
	// Hidden values, and all tombstones.
	DeadBytes int64 `json:"dead_bytes"`
}

// InputError is an input that was refused. The call that it was passed to changed nothing.
type InputError struct {
	// The field's name as it's written in JSON, such as "streams[2].per_second".
	Field  string
	Reason string
}

func (e *InputError) Error() string { return e.Field + " " + e.Reason }
