part,camera,from,to
Cool,,,2026-08-31
Hot,,2026-09-01,
