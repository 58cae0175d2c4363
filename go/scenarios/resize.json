{
  "settings": {"disk_bytes": 536870912000},
  "existing": [
    {"level": 5, "keys": {"start": 0, "end": 300000000}, "values": 300000000}
  ],
  "phases": [
    {
      "seconds": 118800, "disk_bytes_per_second": 419430400,
      "streams": [
        {"action": "write", "order": "random", "keys": {"start": 0, "end": 300000000}, "per_second": 3000}
      ]
    },
    {
      "seconds": 3600, "disk_bytes_per_second": 419430400,
      "cleanups": [{"start": 0, "end": 300000000}]
    },
    {
      "seconds": 7200, "disk_bytes_per_second": 419430400, "disk_bytes": 751619276800,
      "cleanups": [{"start": 0, "end": 300000000}]
    },
    {"seconds": 3600, "disk_bytes_per_second": 419430400, "disk_bytes": 536870912000}
  ]
}
