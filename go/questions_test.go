package mergedebt

import "testing"

func expectSpaceAndGoOn(t *testing.T, s *Simulation, keys KeyRange, want Space) {
	t.Helper()
	space, err := s.Space(keys)
	expect(t, err, nil)
	expect(t, space, want)
	expect(t, s.Run(onUsualDisk(60)), nil)
	_, err = s.Report()
	expect(t, err, nil)
}

func TestSpaceAnswersNearTheMemoryLimitAfterAppends(t *testing.T) {
	keys, settings := KeyRange{0, 1e12}, DefaultSettings(8<<40)
	settings.MemoryLimit = 12 << 20
	s := start(t, settings)
	expect(t, s.Run(onUsualDisk(3*day, Stream{Write, Sequential, keys, 20_000})), nil)
	expectSpaceAndGoOn(t, s, keys, Space{LiveBytes: 5_308_378_251_264})
}

func TestSpaceAnswersNearTheMemoryLimitAfterUpdates(t *testing.T) {
	keys, settings := KeyRange{0, 1e10}, DefaultSettings(20_000<<30)
	settings.MemoryLimit = 28 << 20
	s := start(t, settings, ExistingData{Level: 6, Keys: keys, Values: 1e10})
	expect(t, s.Run(onUsualDisk(3600, Stream{Write, Random, keys, 3000})), nil)
	expectSpaceAndGoOn(t, s, keys, Space{LiveBytes: 10_240_000_000_000, DeadBytes: 11_001_582_052})
}
