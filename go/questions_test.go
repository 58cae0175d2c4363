package mergedebt

import (
	"fmt"
	"math/rand"
	"sort"
	"testing"
)

func expectSpaceAndGoOn(t *testing.T, s *Simulation, keys KeyRange, want Space) {
	t.Helper()
	space, err := s.Space(keys)
	expect(t, err, nil)
	expect(t, space, want)
	expect(t, s.Run(onUsualDisk(60)), nil)
	_, err = s.Report()
	expect(t, err, nil)
}

func TestSpaceAnswersNearTheMemoryLimitAfterAppends(t *testing.T) {
	keys, settings := KeyRange{0, 1e12}, DefaultSettings(8<<40)
	settings.MemoryLimit = 12 << 20
	s := start(t, settings)
	expect(t, s.Run(onUsualDisk(3*day, Stream{Write, Sequential, keys, 20_000})), nil)
	expectSpaceAndGoOn(t, s, keys, Space{LiveBytes: 5_308_378_251_264})
}

func TestSpaceAnswersNearTheMemoryLimitAfterUpdates(t *testing.T) {
	keys, settings := KeyRange{0, 1e10}, DefaultSettings(20_000<<30)
	settings.MemoryLimit = 28 << 20
	s := start(t, settings, ExistingData{Level: 6, Keys: keys, Values: 1e10})
	expect(t, s.Run(onUsualDisk(3600, Stream{Write, Random, keys, 3000})), nil)
	expectSpaceAndGoOn(t, s, keys, Space{LiveBytes: 10_240_000_000_000, DeadBytes: 11_001_582_052})
}

// drawnRun may keep its files in level 0 or deeper, and may have stripes, many spans or many stalls.
func drawnRun(rng *rand.Rand) (Settings, []Phase) {
	settings := tiny
	settings.DiskBytes, settings.LevelCount = 1<<40, 2+rng.Int63n(5)
	settings.MergeAtFiles = []int64{2, 1e6}[rng.Intn(2)]
	settings.StallAtFiles = 2 * settings.MergeAtFiles

	keys := KeyRange{0, 1e6}
	streams := tenants(1+rng.Int63n(4), Write, keys, 3)
	for _, extra := range []Stream{{Delete, Sequential, KeyRange{2, keys.End}, 3}, {Write, Random, keys, 2}} {
		if rng.Intn(2) == 0 {
			streams = append(streams, extra)
		}
	}
	phases := make([]Phase, 30)
	for i := range phases {
		phases[i] = Phase{Seconds: rng.Int63n(100), DiskBytesPerSecond: rng.Int63n(2) << 30, Streams: streams}
	}
	return settings, phases
}

func TestNoQuestionChangesARunThatOnlyJustFitsItsLimit(t *testing.T) {
	for seed := range int64(20) {
		t.Run(fmt.Sprint(seed), func(t *testing.T) {
			t.Parallel()
			settings, phases := drawnRun(rand.New(rand.NewSource(seed)))
			fits := func(limit int, between func(*Simulation)) bool {
				settings.MemoryLimit = uint64(limit)
				s, err := New(settings)
				if err != nil {
					return false
				}
				defer s.Close()
				for _, phase := range phases {
					if s.Run(phase) != nil {
						return false
					}
					between(s)
				}
				return true
			}
			answers := func(limit int) (all []any) {
				keep := func(answer any, err error) {
					if err != nil {
						t.Fatal(err)
					}
					all = append(all, answer)
				}
				expect(t, fits(limit, func(s *Simulation) {
					keep(s.Space(allKeys))
					keep(s.Files())
					keep(s.Report())
					keep(s.Snapshot())
				}), true)
				return all
			}

			least := 1 + sort.Search(1<<22, func(n int) bool { return fits(n+1, func(*Simulation) {}) })
			expect(t, answers(least), answers(0))
		})
	}
}

func TestAnAnswerThatIsTooLargeFailsAlone(t *testing.T) {
	// These are half a million files, which nearly reach the limit.
	settings := tiny
	settings.DiskBytes, settings.MemoryLimit = 1<<40, 52<<20
	var existing []ExistingData
	for part := range int64(500) {
		existing = append(existing, ExistingData{Level: 1, Keys: KeyRange{part * 1e4, (part + 1) * 1e4}, Values: 1e4})
	}
	s := start(t, settings, existing...)
	_, err := s.Files()
	expect(t, err, ErrNoMemoryToAnswer)
	expectSpaceAndGoOn(t, s, allKeys, Space{LiveBytes: 5e7})
}
