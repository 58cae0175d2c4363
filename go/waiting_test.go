package mergedebt

import "testing"

func TestAppendsAreQuickWhileAVastMergeWaitsForRoom(t *testing.T) {
	keys := KeyRange{0, 2e9}
	s := crampedRun{
		settings: DefaultSettings(3800 << 30),
		existing: []ExistingData{{Level: 5, Keys: keys, Values: 2e9}, {Level: 4, Keys: keys, Tombstones: 1e6}},
		phase:    onUsualDisk(4*day, Stream{Write, Sequential, KeyRange{2e9, 1e12}, 5000}),
	}.finishAboutAsFastAsWithRoom(t)

	report := must(s.Report())
	expect(t, report.ShortOfRoom.Second, 16*3600+10*60+49)
	expect(t, report.Peak.Second, 95*3600+59*60+18)
	expect(t, report.Peak.UsedBytes, 3_817_558_525_952)
	expect(t, report.Stalls, []Stall{})
	expect(t, must(s.Space(allKeys)), Space{LiveBytes: 3_816_435_417_088, DeadBytes: 1_056_000_000})
}

func TestABulkLoadIsQuickWhileLevelZeroWaitsForRoom(t *testing.T) {
	bulkLoad().finishAboutAsFastAsWithRoom(t)
}

func TestNoKindOfWaitForRoomSlowsARun(t *testing.T) {
	keys := KeyRange{0, 6e8}
	dented := func(level int64) []ExistingData {
		return []ExistingData{{Level: level, Keys: keys, Values: 6e8}, {Level: level - 1, Keys: keys, Tombstones: 1e6}}
	}
	for name, change := range map[string]func(*crampedRun){
		"level 0 gains deletions": func(run *crampedRun) {
			run.phase.Streams = append(run.phase.Streams, Stream{Delete, Random, KeyRange{0, 1e12}, 90_000})
		},
		"level 0 is over the last level": func(run *crampedRun) {
			run.settings.LevelCount, run.existing = 2, dented(1)
		},
		"level 0 is over a level that's draining": func(run *crampedRun) {
			run.existing = dented(1)
			run.settings.MaxMerges, run.settings.MergeAtFiles = 1, 1
			run.phase.DiskBytesPerSecond = 400 << 20
		},
		"a deeper file waits on a disk that gets no fuller": func(run *crampedRun) {
			run.settings.BaseLevelBytes, run.existing = 16<<20, dented(2)
			run.settings.LevelCount = 3
			run.phase = onUsualDisk(day, Stream{Write, Sequential, KeyRange{1e9, 1e9 + 1e5}, 10_000})
		},
		"a cleanup waits on a disk that's never idle": func(run *crampedRun) {
			run.settings.StallAtFiles, run.existing, run.cleanups = 36, dented(6), []KeyRange{keys}
			run.phase.Streams = []Stream{{Write, Random, KeyRange{1e9, 1e12}, 200_000}}
		},
	} {
		t.Run(name, func(t *testing.T) {
			run := bulkLoad()
			change(&run)
			run.finishAboutAsFastAsWithRoom(t)
		})
	}
}
