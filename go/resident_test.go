// The race detector has memory of its own, so test/hosts.sh runs these without it.

//go:build linux && !race

package mergedebt

import (
	"fmt"
	"math/rand"
	"slices"
	"testing"
)

func TestResidentMemoryStaysNearTheLimitAsLevelZeroFillsAndEmpties(t *testing.T) {
	settings := lateMerging(64<<20, 1000)
	expectResidentWithin(t, settings.MemoryLimit, func() {
		expect(t, fillLevelZero(start(t, settings), 8), nil)
	})
}

// The number of tenants sets the size of the blocks, so those that are freed may suit no later ones.
func TestResidentMemoryStaysNearTheLimitUntilAnyRunReachesIt(t *testing.T) {
	for seed := range int64(6) {
		t.Run(fmt.Sprint(seed), func(t *testing.T) {
			rng := rand.New(rand.NewSource(seed))
			mostTenants := int64(32) << seed
			settings := lateMerging(96<<20, 1_200_000/mostTenants)
			settings.BufferBytes = mostTenants << 14
			expectResidentWithin(t, settings.MemoryLimit, func() {
				flushing := func(buffers, tenantCount int64) Phase {
					streams := tenants(tenantCount, Write, allKeys, 16*mostTenants/tenantCount)
					return Phase{Seconds: buffers, DiskBytesPerSecond: 1 << 40, Streams: streams}
				}
				var phases []Phase
				for range 12 {
					phases = append(phases, flushing(rng.Int63n(settings.MergeAtFiles), mostTenants>>rng.Intn(2)))
				}
				s := start(t, settings)
				expect(t, runOnEightThreads(s, phases), nil)

				tooMany := flushing(settings.MergeAtFiles/8, 4*mostTenants)
				expect(t, runOnEightThreads(s, slices.Repeat([]Phase{tooMany}, 16)), ErrOutOfMemory)
			})
		})
	}
}

func TestResidentMemoryStaysNearTheLimitHoweverOftenItIsAsked(t *testing.T) {
	settings := tiny
	settings.LevelCount, settings.MemoryLimit = 64, 1<<20
	expectResidentWithin(t, settings.MemoryLimit, func() {
		s := start(t, settings, ExistingData{Level: 1, Keys: KeyRange{0, 200}, Values: 200})
		for range 50_000 {
			must(s.Report())
			must(s.Snapshot())
			must(s.Files())
			must(s.Space(allKeys))
		}
	})
}
