// slow/full_size.sh runs these.

//go:build slow && linux && !race

package mergedebt

import "testing"

func TestFullSizeWeekOfAThousandTenants(t *testing.T) {
	s := expiringTenants(1000, 1e9).finish(t, 7*day, 128<<20)
	expectNoStallAndNearly(t, s, figures{
		peak: 1_328_361_849_547, work: 201_375_757_997_167, live: 829_161_664_376, dead: 301_756_618_641,
	})
}

func TestFullSizeMonthOfAHundredTenants(t *testing.T) {
	s := expiringTenants(100, 2e9).finish(t, 30*day, 128<<20)
	expectNoStallAndNearly(t, s, figures{
		peak: 2_351_669_427_265, work: 948_134_452_291_022, live: 1_641_166_769_805, dead: 292_766_536_664,
	})
}

func TestFullSizeWeekOfAppendsUnderRandomDeletions(t *testing.T) {
	s := appendingTenants(1000, 1e10).finish(t, 7*day, 128<<20)
	expectNoStallAndNearly(t, s, figures{
		peak: 3_094_628_873_136, work: 221_240_073_572_598, live: 3_087_166_229_079, dead: 2_871_971_047,
	})
}

func TestFullSizeBulkLoad(t *testing.T) {
	run := bulkLoad()
	run.settings.DiskBytes, run.phase.Seconds = 4<<40, day
	report := must(run.finishAboutAsFastAsWithRoom(t).Report())
	expect(t, report.ShortOfRoom.Second, 10*3600+17*60+9)
	expect(t, report.Full.Second, 17*3600+14*60+4)
}

func TestFullSizeLevelZeroStaysNearTheMemoryLimit(t *testing.T) {
	settings := lateMerging(256<<20, 4000)
	expectResidentWithin(t, settings.MemoryLimit, func() {
		s := start(t, settings)
		expect(t, fillLevelZero(s, 48), nil)
		expect(t, must(s.Space(allKeys)), Space{LiveBytes: 3_538_918_834_176})
	})
}
