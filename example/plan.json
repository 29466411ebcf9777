{
  "year_start_month": 1,
  "hours": { "service_at_least": 1000, "break_at_most": 500, "leave_cap": 501 },
  "entry": { "years": 1, "age": 21, "dates": "semiannual" },
  "breaks": { "suspend": true, "erase_after": 5, "freeze_after": 5 },
  "vesting": [
    { "years": 2, "percent": 20 },
    { "years": 3, "percent": 40 },
    { "years": 4, "percent": 60 },
    { "years": 5, "percent": 80 },
    { "years": 6, "percent": 100 }
  ]
}
