{
  "antennas": [
    {"id": "north", "turnaround_seconds": 120},
    {"id": "south", "turnaround_seconds": 90}
  ],
  "contracts": [
    {"customer": "polar", "priority": 2, "rate_per_minute": 6.00, "tolerance_seconds": 60,
     "change_fee": 15.00, "cancellation": [{"notice_under_seconds": 86400, "percent": 50}],
     "monthly_minimum_seconds": 36000},
    {"customer": "weather", "priority": 3, "rate_per_minute": 8.00, "tolerance_seconds": 120},
    {"customer": "campus", "priority": 1, "rate_per_minute": 3.00, "tolerance_seconds": 30,
     "displacement_credit_percent": 50, "monthly_minimum_seconds": 3600,
     "antennas": ["north", "south"]}
  ],
  "revision": {
    "customer": "polar",
    "received_at": "2027-01-08T06:00:00Z",
    "bookings": [
      {"id": "B1", "antenna": "north", "time": {"start": "2027-01-08T10:00:00Z", "end": "2027-01-08T10:10:00Z"}},
      {"id": "B2", "antenna": "north", "time": {"start": "2027-01-08T11:35:00Z", "end": "2027-01-08T11:45:00Z"}},
      {"id": "B3", "antenna": "north", "time": {"start": "2027-01-08T13:10:00Z", "end": "2027-01-08T13:20:00Z"}},
      {"id": "B4", "antenna": "north", "time": {"start": "2027-01-08T14:45:00Z", "end": "2027-01-08T14:51:00Z"}}
    ],
    "passes": [
      {"id": "P1", "time": {"start": "2027-01-08T10:00:25Z", "end": "2027-01-08T10:10:25Z"}},
      {"id": "P2", "time": {"start": "2027-01-08T11:35:50Z", "end": "2027-01-08T11:45:50Z"}},
      {"id": "P3", "time": {"start": "2027-01-08T13:11:15Z", "end": "2027-01-08T13:21:15Z"}},
      {"id": "P5", "time": {"start": "2027-01-08T16:22:05Z", "end": "2027-01-08T16:30:05Z"}}
    ]
  },
  "reservations": [
    {"id": "C1", "customer": "campus", "antenna": "north", "time": {"start": "2027-01-08T10:12:00Z", "end": "2027-01-08T10:20:00Z"}},
    {"id": "W1", "customer": "weather", "antenna": "north", "time": {"start": "2027-01-08T11:47:00Z", "end": "2027-01-08T11:59:00Z"}},
    {"id": "C2", "customer": "campus", "antenna": "north", "time": {"start": "2027-01-08T13:23:00Z", "end": "2027-01-08T13:31:00Z"}},
    {"id": "W2", "customer": "weather", "antenna": "south", "time": {"start": "2027-01-08T13:25:00Z", "end": "2027-01-08T13:37:00Z"}}
  ],
  "earlier": [{"customer": "polar", "month": "2027-01", "paid_seconds": 9000}]
}
