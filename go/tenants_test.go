package mergedebt

import (
	"fmt"
	"math/rand"
	"testing"
)

func TestTenantsThatExpireKeysUnderRandomWritesTakeLittleMemory(t *testing.T) {
	s := expiringTenants(100, 1e9).finish(t, 2*day, 24<<20)
	expectNoStallAndNearly(t, s, figures{
		peak: 1_329_344_997_320, work: 54_942_768_800_120, live: 905_527_224_646, dead: 343_479_237_548,
	})
}

func TestTenantsThatAppendUnderRandomDeletionsTakeLittleMemory(t *testing.T) {
	s := appendingTenants(100, 1e9).finish(t, 2*day, 24<<20)
	expectNoStallAndNearly(t, s, figures{
		peak: 885_432_568_928, work: 58_829_923_183_136, live: 877_089_258_581, dead: 2_680_926_177,
	})
}

// Each run flushes 10,000 buffers and has few files. Keeping anything for each stream and flush
// would take more than its limit.
func TestMemoryDoesNotGrowWithStreamsTimesFlushes(t *testing.T) {
	for seed := range int64(16) {
		t.Run(fmt.Sprint(seed), func(t *testing.T) {
			t.Parallel()
			rng := rand.New(rand.NewSource(seed))
			action := func() Action { return []Action{Write, Delete}[rng.Intn(2)] }
			keys := KeyRange{0, 2e7}

			var streams []Stream
			for _, stream := range tenants(20, Write, keys, 0) {
				stream.Action, stream.PerSecond = action(), 3+rng.Int63n(10)
				streams = append(streams, stream)
				if seed%4 == 0 { // These two leave values and tombstones in stripes.
					streams[len(streams)-1].Action = Write
					stream.Action, stream.Keys.Start = Delete, stream.Keys.Start+2
					streams = append(streams, stream)
				}
			}
			for range 1 + rng.Intn(3) {
				own := KeyRange{rng.Int63n(2e6), keys.End << rng.Intn(12)}
				streams = append(streams, Stream{action(), Random, own, 1 << rng.Intn(12)})
			}
			first := rng.Intn(len(streams))
			streams = append(streams[first:], streams[:first]...)

			settings := DefaultSettings(1 << 50)
			settings.BufferBytes, settings.LevelCount, settings.MemoryLimit = 0, 5+rng.Int63n(3), 6<<20
			entryBytes := map[Action]int64{Write: settings.ValueBytes, Delete: settings.TombstoneBytes}
			for _, stream := range streams {
				settings.BufferBytes += 4 * stream.PerSecond * entryBytes[stream.Action]
			}
			settings.BufferBytes -= rng.Int63n(settings.BufferBytes / 10)
			settings.BaseLevelBytes, settings.FileBytes = 4*settings.BufferBytes, 8*settings.BufferBytes
			expect(t, start(t, settings).Run(onUsualDisk(40_000, streams...)), nil)
		})
	}
}
