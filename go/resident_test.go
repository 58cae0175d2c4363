// The race detector has memory of its own, so test/hosts.sh runs these without it.

//go:build linux && !race

package mergedebt

import (
	"fmt"
	"math/rand"
	"os"
	"os/exec"
	"runtime"
	"slices"
	"strings"
	"testing"
)

// expectResidentWithin runs the work in a process of its own, and checks that process's peak.
func expectResidentWithin(t *testing.T, limit uint64, work func()) {
	const marker = "MERGEDEBT_TEST_IS_ALONE"
	if os.Getenv(marker) == "" {
		t.Parallel()
		child := exec.Command(os.Args[0], "-test.run=^"+t.Name()+"$")
		child.Env = []string{marker + "=1"}
		if output, err := child.CombinedOutput(); err != nil {
			t.Errorf("%v\n%s", err, output)
		}
		return
	}

	work()
	var peakKiB uint64
	_, rest, _ := strings.Cut(string(must(os.ReadFile("/proc/self/status"))), "VmHWM:")
	must(fmt.Sscan(rest, &peakKiB))
	if allowed := limit + limit/4 + 32<<20; peakKiB<<10 > allowed {
		t.Errorf("%d MiB was resident, and %d is allowed", peakKiB>>10, allowed>>20)
	}
}

// runOnEightThreads gives the phases to threads in turn, as Go's scheduler may on a busy machine.
func runOnEightThreads(s *Simulation, phases []Phase) error {
	turns, results := make([]chan Phase, 8), make(chan error)
	for i := range turns {
		turns[i] = make(chan Phase)
		defer close(turns[i])
		go func() {
			runtime.LockOSThread()
			for phase := range turns[i] {
				results <- s.Run(phase)
			}
		}()
	}
	for i, phase := range phases {
		turns[i%len(turns)] <- phase
		if err := <-results; err != nil {
			return err
		}
	}
	return nil
}

func lateMerging(memoryLimit uint64, mergeAtFiles int64) Settings {
	settings := DefaultSettings(1 << 50)
	settings.MemoryLimit, settings.MergeAtFiles, settings.StallAtFiles = memoryLimit, mergeAtFiles, 1e6
	return settings
}

func TestResidentMemoryStaysNearTheLimitAsLevelZeroFillsAndEmpties(t *testing.T) {
	settings := lateMerging(64<<20, 1000)
	expectResidentWithin(t, settings.MemoryLimit, func() {
		hour := onUsualDisk(3600, tenants(1000, Write, KeyRange{0, 1e12}, 20)...)
		expect(t, runOnEightThreads(start(t, settings), slices.Repeat([]Phase{hour}, 8)), nil)
	})
}

// The number of tenants sets the size of the blocks, so those that are freed may suit no later ones.
func TestResidentMemoryStaysNearTheLimitUntilAnyRunReachesIt(t *testing.T) {
	for seed := range int64(6) {
		t.Run(fmt.Sprint(seed), func(t *testing.T) {
			rng := rand.New(rand.NewSource(seed))
			mostTenants := int64(32) << seed
			settings := lateMerging(96<<20, 1_200_000/mostTenants)
			settings.BufferBytes = mostTenants << 14
			expectResidentWithin(t, settings.MemoryLimit, func() {
				flushing := func(buffers, tenantCount int64) Phase {
					streams := tenants(tenantCount, Write, allKeys, 16*mostTenants/tenantCount)
					return Phase{Seconds: buffers, DiskBytesPerSecond: 1 << 40, Streams: streams}
				}
				var phases []Phase
				for range 12 {
					phases = append(phases, flushing(rng.Int63n(settings.MergeAtFiles), mostTenants>>rng.Intn(2)))
				}
				s := start(t, settings)
				expect(t, runOnEightThreads(s, phases), nil)

				tooMany := flushing(settings.MergeAtFiles/8, 4*mostTenants)
				expect(t, runOnEightThreads(s, slices.Repeat([]Phase{tooMany}, 16)), ErrOutOfMemory)
			})
		})
	}
}

func TestResidentMemoryStaysNearTheLimitHoweverOftenItIsAsked(t *testing.T) {
	settings := tiny
	settings.LevelCount, settings.MemoryLimit = 64, 1<<20
	expectResidentWithin(t, settings.MemoryLimit, func() {
		s := start(t, settings, ExistingData{Level: 1, Keys: KeyRange{0, 200}, Values: 200})
		for range 50_000 {
			must(s.Report())
			must(s.Snapshot())
			must(s.Files())
			must(s.Space(allKeys))
		}
	})
}
