package mergedebt

// This file has the small helpers that any test may use.

import (
	"errors"
	"math"
	"reflect"
	"testing"
)

const day = 24 * 60 * 60

var allKeys = KeyRange{0, math.MaxInt64}

// Ten writes fill a buffer or a file, so results can be worked out by hand.
var tiny = Settings{
	DiskBytes: 100_000, ValueBytes: 10, TombstoneBytes: 2, BufferBytes: 100, FileBytes: 100,
	LevelCount: 2, BaseLevelBytes: 200, LevelGrowth: 3, MergeAtFiles: 2, StallAtFiles: 4,
	MaxMerges: 4, ReaderPercent: 50,
}

func appending(seconds, diskBytesPerSecond int64) Phase {
	stream := Stream{Action: Write, Order: Sequential, Keys: KeyRange{0, 1 << 40}, PerSecond: 10}
	return Phase{Seconds: seconds, DiskBytesPerSecond: diskBytesPerSecond, Streams: []Stream{stream}}
}

// tenants returns sequential streams that each have their own part of the keys.
func tenants(count int64, action Action, keys KeyRange, perSecond int64) []Stream {
	var streams []Stream
	width := (keys.End - keys.Start) / count
	for tenant := range count {
		first := keys.Start + tenant*width
		streams = append(streams, Stream{action, Sequential, KeyRange{first, first + width}, perSecond})
	}
	return streams
}

func onUsualDisk(seconds int64, streams ...Stream) Phase {
	return Phase{Seconds: seconds, DiskBytesPerSecond: 400 << 20, Streams: streams}
}

func must[T any](value T, err error) T {
	if err != nil {
		panic(err)
	}
	return value
}

func start(t testing.TB, settings Settings, existing ...ExistingData) *Simulation {
	s := must(New(settings, existing...))
	t.Cleanup(s.Close)
	return s
}

func expect[T any](t testing.TB, got, want T) {
	t.Helper()
	if !reflect.DeepEqual(got, want) {
		t.Errorf("got %+v, want %+v", got, want)
	}
}

func refusedField(err error) string {
	var refusal *InputError
	if !errors.As(err, &refusal) {
		return ""
	}
	return refusal.Field
}
