package mergedebt

// This file has the large runs, and their checks. The gate tries each at a modest size, and
// full_size_test.go at its full one.

import (
	"fmt"
	"os"
	"os/exec"
	"runtime"
	"slices"
	"strings"
	"syscall"
	"testing"
	"time"
)

// tenantRun has many sequential streams under a random one.
type tenantRun struct {
	existing []ExistingData
	streams  []Stream
}

// expiringTenants delete 1,000 keys a second between them, from data that gets random updates.
func expiringTenants(count, keyCount int64) tenantRun {
	keys := KeyRange{0, keyCount}
	return tenantRun{
		existing: []ExistingData{{Level: 5, Keys: keys, Values: keyCount}},
		streams:  append([]Stream{{Write, Random, keys, 5000}}, tenants(count, Delete, keys, 1000/count)...),
	}
}

// appendingTenants write 5,000 keys a second between them, under random deletions.
func appendingTenants(count, keyCount int64) tenantRun {
	keys := KeyRange{0, keyCount}
	return tenantRun{streams: append(tenants(count, Write, keys, 5000/count), Stream{Delete, Random, keys, 100})}
}

func (run tenantRun) finish(t *testing.T, seconds int64, memoryLimit uint64) *Simulation {
	t.Helper()
	settings := DefaultSettings(8 << 40)
	settings.MemoryLimit = memoryLimit
	s := start(t, settings, run.existing...)
	expect(t, s.Run(onUsualDisk(seconds, run.streams...)), nil)
	return s
}

// figures are those of a run with no memory limit, in which no chance was rounded by over a billionth.
type figures struct{ peak, work, live, dead int64 }

func expectNoStallAndNearly(t *testing.T, s *Simulation, want figures) {
	t.Helper()
	report, err := s.Report()
	if err != nil {
		t.Fatal(err)
	}
	expect(t, report.Stalls, []Stall{})
	within := func(percent int64, name string, got, want int64) {
		t.Helper()
		if max(got-want, want-got) > want*percent/100 {
			t.Errorf("%s is %d, want within %d%% of %d", name, got, percent, want)
		}
	}
	space := must(s.Space(allKeys))
	within(1, "the peak", report.Peak.UsedBytes, want.peak)
	within(5, "merge work", must(s.Snapshot()).Totals.MergeBytes, want.work)
	within(1, "live space", space.LiveBytes, want.live)
	within(5, "dead space", space.DeadBytes, want.dead)
}

// Unlike the clock, this hardly depends on what else the machine is doing.
func processorTime() time.Duration {
	var usage syscall.Rusage
	if err := syscall.Getrusage(syscall.RUSAGE_SELF, &usage); err != nil {
		panic(err)
	}
	return time.Duration(usage.Utime.Nano() + usage.Stime.Nano())
}

// crampedRun is a run in which a merge waits for room.
type crampedRun struct {
	settings Settings
	existing []ExistingData
	cleanups []KeyRange
	phase    Phase
}

// finishWithin runs it by the hour, and gives up once it has taken too long.
func (run crampedRun) finishWithin(t *testing.T, allowed time.Duration) (*Simulation, time.Duration) {
	t.Helper()
	began := processorTime()
	s := start(t, run.settings, run.existing...)
	for _, keys := range run.cleanups {
		expect(t, s.RequestCleanup(keys), nil)
	}
	hour := run.phase
	hour.Seconds = 3600
	for done := range run.phase.Seconds / hour.Seconds {
		expect(t, s.Run(hour), nil)
		if processorTime()-began > allowed {
			t.Fatalf("it was over its %v after %d hours", allowed, done+1)
		}
	}
	return s, processorTime() - began
}

func (run crampedRun) finishAboutAsFastAsWithRoom(t *testing.T) *Simulation {
	t.Helper()
	roomy := run
	roomy.settings.DiskBytes = 1 << 50
	_, withRoom := roomy.finishWithin(t, time.Minute)
	s, _ := run.finishWithin(t, 3*withRoom+time.Second)
	if must(s.Report()).ShortOfRoom == nil {
		t.Fatal("it was never short of room")
	}
	return s
}

func bulkLoad() crampedRun {
	settings := DefaultSettings(1 << 40)
	settings.StallAtFiles = 1 << 30
	streams := []Stream{{Write, Random, KeyRange{0, 1e12}, 90_000}}
	return crampedRun{settings: settings, phase: Phase{Seconds: day / 4, DiskBytesPerSecond: 100 << 20, Streams: streams}}
}

func lateMerging(memoryLimit uint64, mergeAtFiles int64) Settings {
	settings := DefaultSettings(1 << 50)
	settings.MemoryLimit, settings.MergeAtFiles, settings.StallAtFiles = memoryLimit, mergeAtFiles, 1e6
	return settings
}

// fillLevelZero gives it hours of a thousand tenants' appends, so that each flush has many spans.
func fillLevelZero(s *Simulation, hours int) error {
	hour := onUsualDisk(3600, tenants(1000, Write, KeyRange{0, 1e12}, 20)...)
	return runOnEightThreads(s, slices.Repeat([]Phase{hour}, hours))
}

// expectResidentWithin runs the work in a process of its own, and checks that process's peak.
func expectResidentWithin(t *testing.T, limit uint64, work func()) {
	const marker = "MERGEDEBT_TEST_IS_ALONE"
	if os.Getenv(marker) == "" {
		t.Parallel()
		child := exec.Command(os.Args[0], "-test.run=^"+t.Name()+"$")
		child.Env = []string{marker + "=1"}
		if output, err := child.CombinedOutput(); err != nil {
			t.Errorf("%v\n%s", err, output)
		}
		return
	}

	work()
	var peakKiB uint64
	_, rest, _ := strings.Cut(string(must(os.ReadFile("/proc/self/status"))), "VmHWM:")
	must(fmt.Sscan(rest, &peakKiB))
	if allowed := limit + limit/4 + 32<<20; peakKiB<<10 > allowed {
		t.Errorf("%d MiB was resident, and %d is allowed", peakKiB>>10, allowed>>20)
	}
}

// runOnEightThreads gives the phases to threads in turn, as Go's scheduler may on a busy machine.
func runOnEightThreads(s *Simulation, phases []Phase) error {
	turns, results := make([]chan Phase, 8), make(chan error)
	for i := range turns {
		turns[i] = make(chan Phase)
		defer close(turns[i])
		go func() {
			runtime.LockOSThread()
			for phase := range turns[i] {
				results <- s.Run(phase)
			}
		}()
	}
	for i, phase := range phases {
		turns[i%len(turns)] <- phase
		if err := <-results; err != nil {
			return err
		}
	}
	return nil
}
