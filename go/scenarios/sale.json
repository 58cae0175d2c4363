{
  "settings": {"disk_bytes": 350000000000, "level_count": 5, "stall_at_files": 120, "reader_percent": 80},
  "existing": [
    {"level": 4, "keys": {"start": 0, "end": 200000000}, "values": 200000000},
    {"level": 3, "keys": {"start": 0, "end": 200000000}, "values": 25000000}
  ],
  "phases": [
    {
      "seconds": 3600, "disk_bytes_per_second": 300000000, "read_bytes_per_second": 40000000,
      "streams": [
        {"action": "write", "order": "random", "keys": {"start": 0, "end": 200000000}, "per_second": 3000}
      ]
    },
    {
      "seconds": 10800, "disk_bytes_per_second": 300000000, "read_bytes_per_second": 40000000,
      "streams": [
        {"action": "write", "order": "random", "keys": {"start": 0, "end": 200000000}, "per_second": 12000}
      ]
    },
    {
      "seconds": 14400, "disk_bytes_per_second": 300000000, "read_bytes_per_second": 230000000,
      "streams": [
        {"action": "write", "order": "random", "keys": {"start": 0, "end": 200000000}, "per_second": 3000}
      ]
    },
    {
      "seconds": 14400, "disk_bytes_per_second": 300000000, "read_bytes_per_second": 40000000,
      "streams": [
        {"action": "write", "order": "random", "keys": {"start": 0, "end": 200000000}, "per_second": 1000},
        {"action": "delete", "order": "sequential", "keys": {"start": 0, "end": 200000000}, "per_second": 2000}
      ]
    }
  ]
}
