package main

import (
	"encoding/json"
	"errors"
	"fmt"
	"io"
	"slices"

	"mergedebt"
)

type scenario struct {
	// Any that are left out have their defaults, but disk_bytes is required.
	Settings mergedebt.Settings `json:"settings"`
	Existing []scenarioData     `json:"existing"`
	Phases   []scenarioPhase    `json:"phases"`
}

// scenarioData is a [mergedebt.ExistingData] as it's written in a scenario.
type scenarioData struct {
	// This is a pointer, to tell a 0 from one that was forgotten.
	Level      *int64             `json:"level"`
	Keys       mergedebt.KeyRange `json:"keys"`
	Values     int64              `json:"values"`
	Tombstones int64              `json:"tombstones"`
}

// scenarioPhase is a [mergedebt.Phase] as it's written in a scenario, with what's done at its start.
type scenarioPhase struct {
	Seconds int64 `json:"seconds"`
	// This is a pointer, to tell a 0 from one that was forgotten.
	DiskBytesPerSecond *int64             `json:"disk_bytes_per_second"`
	ReadBytesPerSecond int64              `json:"read_bytes_per_second"`
	Streams            []mergedebt.Stream `json:"streams"`
	// If it's given, the disk's size is set once, at its start.
	DiskBytes *int64 `json:"disk_bytes"`
	// These are requested once, at its start.
	Cleanups []mergedebt.KeyRange `json:"cleanups"`
}

// readScenario only returns a scenario that has all of its required fields.
func readScenario(in io.Reader) (scenario, error) {
	given := scenario{Settings: mergedebt.DefaultSettings(0)}
	if err := decodeAll(in, &given); err != nil {
		return scenario{}, fmt.Errorf("reading the scenario: %w", err)
	}
	if err := given.checkComplete(); err != nil {
		return scenario{}, err
	}
	return given, nil
}

func decodeAll(in io.Reader, given *scenario) error {
	decoder := json.NewDecoder(in)
	decoder.DisallowUnknownFields()
	if err := decoder.Decode(given); err != nil {
		return err
	}
	if _, err := decoder.Token(); err != io.EOF {
		return errors.New("there's more text after its end")
	}
	return nil
}

func (s scenario) checkComplete() error {
	for i, entry := range s.Existing {
		if entry.Level == nil {
			return fmt.Errorf("existing[%d].level is missing", i)
		}
	}
	for i, phase := range s.Phases {
		if phase.Seconds == 0 {
			return fmt.Errorf("phases[%d]: seconds is missing or 0", i)
		}
		if phase.DiskBytesPerSecond == nil {
			return fmt.Errorf("phases[%d]: disk_bytes_per_second is missing", i)
		}
	}
	return nil
}

func (s scenario) existingData() []mergedebt.ExistingData {
	var existing []mergedebt.ExistingData
	for _, entry := range s.Existing {
		existing = append(existing, mergedebt.ExistingData{
			Level:      *entry.Level,
			Keys:       entry.Keys,
			Values:     entry.Values,
			Tombstones: entry.Tombstones,
		})
	}
	return existing
}

// part returns this many seconds of the phase's workload.
func (p scenarioPhase) part(seconds int64) mergedebt.Phase {
	return mergedebt.Phase{
		Seconds:            seconds,
		DiskBytesPerSecond: *p.DiskBytesPerSecond,
		ReadBytesPerSecond: p.ReadBytesPerSecond,
		Streams:            p.Streams,
	}
}

func (s scenario) changesDiskSize() bool {
	return slices.ContainsFunc(s.Phases, func(phase scenarioPhase) bool {
		return phase.DiskBytes != nil && *phase.DiskBytes != s.Settings.DiskBytes
	})
}
