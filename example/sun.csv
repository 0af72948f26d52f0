date,sunrise,sunset
2026-07-01,07:24,17:56
2026-07-02,07:24,17:56
2026-07-03,07:24,17:56
2026-07-04,07:24,17:57
2026-07-05,07:24,17:57
2026-07-06,07:23,17:57
2026-07-07,07:23,17:58
2026-07-08,07:23,17:58
2026-07-09,07:23,17:59
2026-07-10,07:23,17:59
2026-07-11,07:23,17:59
2026-07-12,07:23,18:00
2026-07-13,07:22,18:00
2026-07-14,07:22,18:01
2026-07-15,07:22,18:01
2026-07-16,07:22,18:02
2026-07-17,07:21,18:02
2026-07-18,07:21,18:03
2026-07-19,07:21,18:03
2026-07-20,07:20,18:04
2026-07-21,07:20,18:04
2026-07-22,07:20,18:05
2026-07-23,07:19,18:05
2026-07-24,07:19,18:06
2026-07-25,07:18,18:06
2026-07-26,07:18,18:07
2026-07-27,07:17,18:07
2026-07-28,07:17,18:08
2026-07-29,07:16,18:08
2026-07-30,07:16,18:09
2026-07-31,07:15,18:09
2026-08-01,07:14,18:10
2026-08-02,07:14,18:10
2026-08-03,07:13,18:11
2026-08-04,07:13,18:11
2026-08-05,07:12,18:11
2026-08-06,07:11,18:12
2026-08-07,07:10,18:12
2026-08-08,07:10,18:13
2026-08-09,07:09,18:13
2026-08-10,07:08,18:14
2026-08-11,07:07,18:14
2026-08-12,07:06,18:15
2026-08-13,07:06,18:15
2026-08-14,07:05,18:16
2026-08-15,07:04,18:16
2026-08-16,07:03,18:17
2026-08-17,07:02,18:17
2026-08-18,07:01,18:18
2026-08-19,07:00,18:18
2026-08-20,06:59,18:19
2026-08-21,06:58,18:19
2026-08-22,06:57,18:19
2026-08-23,06:56,18:20
2026-08-24,06:55,18:20
2026-08-25,06:54,18:21
2026-08-26,06:53,18:21
2026-08-27,06:52,18:22
2026-08-28,06:51,18:22
2026-08-29,06:50,18:22
2026-08-30,06:49,18:23
2026-08-31,06:48,18:23
2026-09-01,06:47,18:24
2026-09-02,06:46,18:24
2026-09-03,06:45,18:25
2026-09-04,06:44,18:25
2026-09-05,06:43,18:25
2026-09-06,06:41,18:26
2026-09-07,06:40,18:26
2026-09-08,06:39,18:27
2026-09-09,06:38,18:27
2026-09-10,06:37,18:27
2026-09-11,06:36,18:28
2026-09-12,06:35,18:28
2026-09-13,06:33,18:29
2026-09-14,06:32,18:29
2026-09-15,06:31,18:29
2026-09-16,06:30,18:30
2026-09-17,06:29,18:30
2026-09-18,06:28,18:31
2026-09-19,06:27,18:31
2026-09-20,06:25,18:32
2026-09-21,06:24,18:32
2026-09-22,06:23,18:32
2026-09-23,06:22,18:33
2026-09-24,06:21,18:33
2026-09-25,06:20,18:34
2026-09-26,06:18,18:34
2026-09-27,06:17,18:35
2026-09-28,06:16,18:35
2026-09-29,06:15,18:35
2026-09-30,06:14,18:36
2026-10-01,06:13,18:36
2026-10-02,06:12,18:37
2026-10-03,06:11,18:37
2026-10-04,06:10,18:38
2026-10-05,06:09,18:38
2026-10-06,06:08,18:39
2026-10-07,06:06,18:39
2026-10-08,06:05,18:40
2026-10-09,06:04,18:40
2026-10-10,06:03,18:41
2026-10-11,06:02,18:41
2026-10-12,06:01,18:42
2026-10-13,06:00,18:42
2026-10-14,05:59,18:43
2026-10-15,05:59,18:44
2026-10-16,05:58,18:44
2026-10-17,05:57,18:45
2026-10-18,05:56,18:45
2026-10-19,05:55,18:46
2026-10-20,05:54,18:46
2026-10-21,05:53,18:47
2026-10-22,05:52,18:48
2026-10-23,05:52,18:48
2026-10-24,05:51,18:49
2026-10-25,05:50,18:49
2026-10-26,05:49,18:50
2026-10-27,05:48,18:51
2026-10-28,05:48,18:51
2026-10-29,05:47,18:52
2026-10-30,05:46,18:53
2026-10-31,05:46,18:53
