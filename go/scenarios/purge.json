{
  "settings": {"disk_bytes": 1288490188800},
  "existing": [
    {"level": 5, "keys": {"start": 0, "end": 1000000000}, "values": 1000000000}
  ],
  "phases": [
    {
      "seconds": 5000, "disk_bytes_per_second": 419430400,
      "streams": [
        {"action": "delete", "order": "sequential", "keys": {"start": 0, "end": 500000000}, "per_second": 100000}
      ]
    },
    {"seconds": 86400, "disk_bytes_per_second": 419430400},
    {
      "seconds": 86400, "disk_bytes_per_second": 419430400,
      "cleanups": [{"start": 0, "end": 500000000}]
    }
  ]
}
