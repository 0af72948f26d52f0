camera,species,time
Pan,Elephant,2026-07-01 12:48:18
Pan,Elephant,2026-07-01 12:51:14
Pan,Elephant,2026-07-01 12:51:19
Acacia,Elephant,2026-07-01 18:43:44
Pan,Elephant,2026-07-01 22:34:19
Pan,Lion,2026-07-02 00:06:54
Pan,Lion,2026-07-02 06:39:32
Pan,Lion,2026-07-02 06:39:57
Acacia,Springbok,2026-07-02 09:43:05
Acacia,Springbok,2026-07-02 09:45:19
Pan,Elephant,2026-07-02 14:22:42
Pan,Elephant,2026-07-02 16:03:43
Pan,Elephant,2026-07-02 16:04:14
Pan,Springbok,2026-07-02 16:58:29
Acacia,Springbok,2026-07-02 17:39:07
Pan,Springbok,2026-07-03 10:11:46
Acacia,Elephant,2026-07-03 14:10:52
Acacia,Elephant,2026-07-03 14:12:37
Acacia,Elephant,2026-07-03 14:17:04
Acacia,Springbok,2026-07-03 14:55:33
Pan,Springbok,2026-07-04 10:52:32
Pan,Springbok,2026-07-04 10:56:08
Acacia,Springbok,2026-07-05 11:08:56
Acacia,Springbok,2026-07-05 11:15:31
Acacia,Elephant,2026-07-05 12:28:54
Acacia,Elephant,2026-07-05 12:29:58
Acacia,Elephant,2026-07-05 12:34:11
Acacia,Springbok,2026-07-05 16:13:28
Pan,Elephant,2026-07-05 18:22:56
Pan,Sandgrouse,2026-07-06 09:27:50
Pan,Sandgrouse,2026-07-06 09:28:14
Pan,Sandgrouse,2026-07-06 09:33:23
Pan,Springbok,2026-07-06 10:10:37
Acacia,Elephant,2026-07-06 18:11:00
Acacia,Springbok,2026-07-07 16:25:18
Pan,Springbok,2026-07-07 16:25:27
Acacia,Springbok,2026-07-07 16:28:24
Pan,Springbok,2026-07-08 16:00:32
Pan,Lion,2026-07-09 07:23:59
Acacia,Sandgrouse,2026-07-09 08:37:24
Pan,Brown hyena,2026-07-10 03:28:07
Acacia,Sandgrouse,2026-07-10 08:06:55
Acacia,Sandgrouse,2026-07-10 08:10:05
Acacia,Sandgrouse,2026-07-10 08:13:26
Pan,Springbok,2026-07-10 14:15:39
Pan,Elephant,2026-07-10 18:19:11
Pan,Elephant,2026-07-10 18:23:00
Pan,Elephant,2026-07-10 18:26:17
Pan,Lion,2026-07-10 18:44:47
Pan,Lion,2026-07-10 18:47:59
Acacia,Leopard,2026-07-10 21:07:10
Acacia,Leopard,2026-07-10 21:12:39
Acacia,Leopard,2026-07-10 21:12:53
Acacia,Brown hyena,2026-07-10 21:35:25
Pan,Aardvark,2026-07-10 23:30:55
Pan,Aardvark,2026-07-10 23:33:18
Pan,Springbok,2026-07-11 10:04:22
Pan,Springbok,2026-07-11 10:04:29
Acacia,Springbok,2026-07-11 10:45:13
Pan,Springbok,2026-07-11 15:45:21
Pan,Elephant,2026-07-11 19:03:16
Pan,Elephant,2026-07-11 19:06:15
Acacia,Brown hyena,2026-07-11 20:52:27
Acacia,Brown hyena,2026-07-11 20:57:39
Pan,Sandgrouse,2026-07-12 08:12:42
Acacia,Springbok,2026-07-12 11:12:09
Acacia,Springbok,2026-07-12 11:18:33
Acacia,Springbok,2026-07-12 11:28:08
Acacia,Springbok,2026-07-12 11:30:11
Acacia,Springbok,2026-07-12 11:39:14
Acacia,Springbok,2026-07-12 11:40:36
Acacia,Sandgrouse,2026-07-12 17:34:52
Acacia,Sandgrouse,2026-07-12 17:36:11
Acacia,Sandgrouse,2026-07-12 17:38:41
Acacia,Elephant,2026-07-13 17:18:14
Pan,Brown hyena,2026-07-14 01:42:33
Pan,Brown hyena,2026-07-14 02:11:37
Acacia,Sandgrouse,2026-07-14 17:21:18
Acacia,Sandgrouse,2026-07-14 17:27:34
Acacia,Elephant,2026-07-14 20:40:04
Acacia,Springbok,2026-07-15 09:47:44
Pan,Lion,2026-07-15 19:41:18
Acacia,Lion,2026-07-16 06:01:11
Acacia,Lion,2026-07-16 06:05:30
Pan,Springbok,2026-07-16 16:43:30
Pan,Sandgrouse,2026-07-16 17:01:39
Pan,Springbok,2026-07-17 15:43:51
Pan,Elephant,2026-07-17 15:52:10
Pan,Lion,2026-07-17 21:33:45
Pan,Brown hyena,2026-07-17 23:37:42
Acacia,Lion,2026-07-18 06:52:53
Pan,Springbok,2026-07-18 16:58:58
Pan,Lion,2026-07-18 17:20:46
Pan,Lion,2026-07-18 17:22:01
Pan,Lion,2026-07-18 17:26:32
Pan,Elephant,2026-07-19 00:06:24
Pan,Elephant,2026-07-19 00:11:30
Pan,Elephant,2026-07-19 00:12:22
Acacia,Lion,2026-07-19 06:41:12
Acacia,Lion,2026-07-19 06:41:15
Acacia,Springbok,2026-07-19 09:35:18
Acacia,Springbok,2026-07-19 14:08:35
Acacia,Brown hyena,2026-07-20 00:13:44
Pan,Sandgrouse,2026-07-20 08:08:08
Pan,Sandgrouse,2026-07-20 08:09:21
Pan,Sandgrouse,2026-07-20 08:15:52
Pan,Springbok,2026-07-20 09:08:59
Acacia,Sandgrouse,2026-07-20 09:19:31
Acacia,Brown hyena,2026-07-20 21:32:41
Acacia,Sandgrouse,2026-07-21 08:58:04
Acacia,Sandgrouse,2026-07-21 08:58:43
Acacia,Springbok,2026-07-21 10:04:04
Acacia,Springbok,2026-07-21 10:06:15
Acacia,Springbok,2026-07-21 10:08:38
Pan,Springbok,2026-07-21 10:15:17
Pan,Elephant,2026-07-21 16:31:54
Spring,Elephant,2026-07-21 19:34:23
Spring,Elephant,2026-07-21 19:37:42
Spring,Elephant,2026-07-21 19:43:32
Acacia,Brown hyena,2026-07-21 22:05:31
Acacia,Brown hyena,2026-07-21 22:11:09
Acacia,Brown hyena,2026-07-21 22:13:32
Pan,Springbok,2026-07-22 09:22:25
Pan,Springbok,2026-07-22 09:29:00
Acacia,Springbok,2026-07-22 11:47:42
Acacia,Springbok,2026-07-22 14:34:54
Spring,Lion,2026-07-22 19:53:40
Pan,Elephant,2026-07-22 20:46:30
Spring,Brown hyena,2026-07-22 23:41:32
Spring,Brown hyena,2026-07-22 23:42:29
Spring,Lion,2026-07-23 05:11:20
Pan,Elephant,2026-07-23 15:47:29
Pan,Elephant,2026-07-23 15:51:53
Pan,Elephant,2026-07-23 15:57:46
Acacia,Brown hyena,2026-07-23 19:33:28
Pan,Brown hyena,2026-07-24 00:56:45
Pan,Brown hyena,2026-07-24 00:57:19
Pan,Brown hyena,2026-07-24 01:00:08
Acacia,Lion,2026-07-24 06:11:11
Acacia,Lion,2026-07-24 06:17:11
Acacia,Lion,2026-07-24 06:18:09
Acacia,Sandgrouse,2026-07-24 08:51:32
Acacia,Sandgrouse,2026-07-24 08:57:16
Acacia,Sandgrouse,2026-07-24 09:03:15
Acacia,Elephant,2026-07-24 14:21:14
Acacia,Springbok,2026-07-24 17:20:48
Acacia,Springbok,2026-07-24 17:22:58
Acacia,Springbok,2026-07-24 17:26:18
Spring,Sandgrouse,2026-07-24 17:31:37
Acacia,Sandgrouse,2026-07-25 08:03:54
Pan,Sandgrouse,2026-07-25 08:43:25
Acacia,Sandgrouse,2026-07-25 09:08:41
Acacia,Sandgrouse,2026-07-25 09:10:03
Pan,Brown hyena,2026-07-25 22:45:22
Acacia,Lion,2026-07-26 07:46:12
Acacia,Lion,2026-07-26 07:49:05
Pan,Springbok,2026-07-26 09:48:44
Acacia,Springbok,2026-07-26 09:53:04
Acacia,Springbok,2026-07-26 09:58:37
Pan,Elephant,2026-07-26 17:51:53
Pan,Lion,2026-07-26 23:42:31
Pan,Lion,2026-07-26 23:47:57
Pan,Lion,2026-07-26 23:48:53
Spring,Elephant,2026-07-27 20:46:25
Spring,Brown hyena,2026-07-27 23:38:34
Spring,Brown hyena,2026-07-27 23:42:23
Spring,Lion,2026-07-28 05:48:44
Acacia,Springbok,2026-07-28 16:49:32
Acacia,Springbok,2026-07-28 16:50:55
Pan,Elephant,2026-07-28 16:56:29
Pan,Brown hyena,2026-07-28 22:54:03
Acacia,Springbok,2026-07-29 09:36:39
Acacia,Springbok,2026-07-29 09:42:32
Acacia,Springbok,2026-07-29 09:47:26
Acacia,Elephant,2026-07-29 20:23:33
Spring,Brown hyena,2026-07-30 00:00:30
Pan,Springbok,2026-07-30 08:33:35
Pan,Springbok,2026-07-30 08:38:42
Pan,Springbok,2026-07-30 08:45:04
Acacia,Springbok,2026-07-30 16:41:21
Acacia,Springbok,2026-07-30 16:43:18
Acacia,Springbok,2026-07-30 16:45:55
Pan,Lion,2026-07-30 21:55:01
Pan,Brown hyena,2026-07-31 01:02:10
Pan,Springbok,2026-07-31 09:36:01
Pan,Springbok,2026-07-31 09:41:21
Pan,Springbok,2026-07-31 09:42:20
Acacia,Springbok,2026-07-31 10:32:35
Acacia,Elephant,2026-07-31 18:01:16
Pan,Elephant,2026-07-31 20:31:56
Acacia,Elephant,2026-07-31 20:45:21
Acacia,Brown hyena,2026-07-31 23:24:23
Acacia,Brown hyena,2026-07-31 23:28:21
Acacia,Brown hyena,2026-07-31 23:28:51
Acacia,Springbok,2026-08-01 15:42:36
Acacia,Springbok,2026-08-01 15:48:14
Acacia,Springbok,2026-08-01 15:51:11
Acacia,Springbok,2026-08-01 19:00:38
Acacia,Springbok,2026-08-01 19:03:19
Pan,Elephant,2026-08-03 18:13:33
Pan,Elephant,2026-08-03 18:16:44
Pan,Elephant,2026-08-03 18:22:40
Spring,Brown hyena,2026-08-03 23:12:12
Spring,Brown hyena,2026-08-04 00:30:18
Pan,Lion,2026-08-04 03:09:15
Acacia,Brown hyena,2026-08-04 03:44:10
Acacia,Brown hyena,2026-08-04 03:46:24
Pan,Lion,2026-08-04 06:34:27
Pan,Springbok,2026-08-04 11:33:32
Pan,Springbok,2026-08-04 11:35:41
Spring,Springbok,2026-08-04 17:12:07
Pan,Springbok,2026-08-05 08:17:17
Pan,Springbok,2026-08-05 12:12:40
Acacia,Springbok,2026-08-05 18:29:39
Acacia,Springbok,2026-08-05 18:34:39
Acacia,Springbok,2026-08-05 18:34:53
Acacia,Lion,2026-08-05 18:51:09
Acacia,Lion,2026-08-05 20:22:27
Pan,Elephant,2026-08-05 20:29:35
Spring,Brown hyena,2026-08-06 00:30:02
Spring,Brown hyena,2026-08-06 00:30:17
Acacia,Lion,2026-08-06 08:07:03
Acacia,Springbok,2026-08-06 10:11:09
Pan,Springbok,2026-08-06 15:11:49
Spring,Elephant,2026-08-06 17:56:04
Spring,Lion,2026-08-06 18:32:36
Spring,Elephant,2026-08-06 18:33:27
Spring,Elephant,2026-08-06 18:34:43
Pan,Lion,2026-08-07 05:11:14
Pan,Lion,2026-08-07 05:17:41
Acacia,Sandgrouse,2026-08-07 08:14:25
Acacia,Sandgrouse,2026-08-07 08:16:04
Acacia,Springbok,2026-08-07 08:57:56
Acacia,Springbok,2026-08-07 09:01:14
Acacia,Springbok,2026-08-07 09:02:18
Acacia,Elephant,2026-08-07 16:43:44
Pan,Sandgrouse,2026-08-07 17:44:27
Pan,Sandgrouse,2026-08-07 17:47:40
Pan,Leopard,2026-08-07 21:37:55
Spring,Brown hyena,2026-08-07 23:40:53
Acacia,Springbok,2026-08-08 09:11:06
Pan,Springbok,2026-08-08 17:25:21
Pan,Lion,2026-08-08 23:51:10
Pan,Lion,2026-08-08 23:51:26
Pan,Lion,2026-08-08 23:53:00
Spring,Leopard,2026-08-09 20:15:36
Pan,Springbok,2026-08-10 09:07:02
Pan,Leopard,2026-08-10 20:04:50
Pan,Brown hyena,2026-08-10 21:20:26
Spring,Lion,2026-08-11 04:28:35
Spring,Lion,2026-08-11 04:33:13
Spring,Lion,2026-08-11 04:35:12
Pan,Springbok,2026-08-11 09:21:39
Pan,Springbok,2026-08-11 09:25:21
Pan,Springbok,2026-08-11 09:26:44
Pan,Springbok,2026-08-11 16:29:03
Pan,Springbok,2026-08-11 16:34:30
Pan,Brown hyena,2026-08-11 22:08:05
Pan,Springbok,2026-08-12 16:53:25
Pan,Lion,2026-08-12 19:41:44
Pan,Lion,2026-08-12 19:43:12
Pan,Lion,2026-08-12 19:46:40
Spring,Lion,2026-08-12 22:46:51
Pan,Brown hyena,2026-08-13 01:02:00
Spring,Sandgrouse,2026-08-13 07:41:10
Spring,Sandgrouse,2026-08-13 07:43:54
Pan,Brown hyena,2026-08-14 00:27:39
Spring,Aardvark,2026-08-14 03:36:54
Pan,Springbok,2026-08-14 12:18:34
Pan,Springbok,2026-08-14 15:13:54
Pan,Springbok,2026-08-14 15:56:49
Pan,Springbok,2026-08-14 16:00:20
Pan,Sandgrouse,2026-08-15 08:54:04
Pan,Springbok,2026-08-15 16:25:27
Pan,Springbok,2026-08-15 19:26:11
Pan,Springbok,2026-08-16 16:17:08
Pan,Springbok,2026-08-16 18:22:21
Pan,Sandgrouse,2026-08-17 08:15:32
Pan,Sandgrouse,2026-08-17 08:19:00
Pan,Elephant,2026-08-17 17:54:43
Pan,Lion,2026-08-17 21:11:30
Pan,Lion,2026-08-17 21:16:44
Pan,Lion,2026-08-17 21:20:22
Acacia,Brown hyena,2026-08-18 01:02:43
Acacia,Brown hyena,2026-08-18 01:05:28
Spring,Sandgrouse,2026-08-18 07:47:05
Pan,Lion,2026-08-18 07:56:32
Pan,Sandgrouse,2026-08-18 08:06:23
Pan,Sandgrouse,2026-08-18 08:06:45
Pan,Sandgrouse,2026-08-18 08:13:20
Acacia,Elephant,2026-08-18 15:39:13
Spring,Elephant,2026-08-18 17:55:16
Spring,Brown hyena,2026-08-18 23:57:51
Spring,Brown hyena,2026-08-19 00:00:39
Spring,Brown hyena,2026-08-19 00:05:29
Pan,Brown hyena,2026-08-19 01:54:38
Pan,Brown hyena,2026-08-19 01:59:58
Pan,Brown hyena,2026-08-19 02:05:06
Acacia,Lion,2026-08-19 02:13:32
Pan,Springbok,2026-08-19 07:05:13
Pan,Springbok,2026-08-19 11:20:11
Acacia,Springbok,2026-08-19 14:22:34
Acacia,Springbok,2026-08-19 14:28:44
Acacia,Lion,2026-08-19 20:30:48
Acacia,Lion,2026-08-19 20:32:00
Acacia,Lion,2026-08-19 20:37:01
Pan,Brown hyena,2026-08-19 22:46:33
Pan,Brown hyena,2026-08-19 22:48:03
Pan,Brown hyena,2026-08-19 22:49:17
Acacia,Leopard,2026-08-20 04:53:41
Acacia,Leopard,2026-08-20 04:55:47
Acacia,Leopard,2026-08-20 05:01:07
Spring,Lion,2026-08-20 07:15:51
Acacia,Sandgrouse,2026-08-20 09:10:26
Acacia,Springbok,2026-08-20 09:44:22
Acacia,Elephant,2026-08-20 15:00:10
Spring,Brown hyena,2026-08-21 00:48:02
Spring,Brown hyena,2026-08-21 00:52:27
Spring,Brown hyena,2026-08-21 00:56:34
Pan,Sandgrouse,2026-08-21 08:21:02
Acacia,Lion,2026-08-22 05:55:25
Acacia,Lion,2026-08-22 06:01:16
Acacia,Lion,2026-08-22 06:03:36
Pan,Springbok,2026-08-22 10:45:27
Pan,Springbok,2026-08-22 10:46:39
Pan,Springbok,2026-08-22 16:17:21
Pan,Springbok,2026-08-22 16:35:27
Pan,Springbok,2026-08-22 16:42:07
Pan,Springbok,2026-08-22 16:43:00
Acacia,Sandgrouse,2026-08-22 17:34:50
Acacia,Sandgrouse,2026-08-22 17:35:31
Spring,Lion,2026-08-22 20:26:08
Spring,Lion,2026-08-22 20:27:55
Spring,Lion,2026-08-22 20:29:45
Acacia,Springbok,2026-08-23 06:07:27
Acacia,Springbok,2026-08-23 09:44:01
Acacia,Springbok,2026-08-23 09:47:13
Acacia,Springbok,2026-08-23 09:55:21
Pan,Springbok,2026-08-23 14:00:01
Pan,Elephant,2026-08-23 18:19:32
Acacia,Lion,2026-08-24 06:28:37
Pan,Springbok,2026-08-24 08:00:35
Pan,Springbok,2026-08-24 08:01:05
Pan,Springbok,2026-08-24 08:01:45
Acacia,Springbok,2026-08-24 08:47:31
Acacia,Springbok,2026-08-24 08:49:42
Acacia,Springbok,2026-08-24 08:53:10
Pan,Brown hyena,2026-08-25 00:23:59
Pan,Brown hyena,2026-08-25 00:28:04
Acacia,Brown hyena,2026-08-25 00:50:02
Acacia,Sandgrouse,2026-08-25 07:53:04
Acacia,Sandgrouse,2026-08-25 07:57:41
Pan,Sandgrouse,2026-08-25 08:12:31
Pan,Sandgrouse,2026-08-25 08:16:45
Pan,Sandgrouse,2026-08-25 08:19:05
Pan,Sandgrouse,2026-08-25 08:31:47
Pan,Springbok,2026-08-25 10:38:22
Spring,Elephant,2026-08-25 17:52:36
Pan,Brown hyena,2026-08-26 00:16:23
Acacia,Elephant,2026-08-26 14:04:19
Spring,Springbok,2026-08-26 17:16:49
Pan,Elephant,2026-08-26 18:24:31
Spring,Brown hyena,2026-08-26 22:21:00
Spring,Brown hyena,2026-08-26 22:23:33
Spring,Brown hyena,2026-08-27 02:08:30
Spring,Aardvark,2026-08-27 02:33:57
Spring,Aardvark,2026-08-27 02:36:08
Pan,Lion,2026-08-27 03:40:01
Pan,Springbok,2026-08-27 07:43:29
Acacia,Brown hyena,2026-08-28 00:15:08
Acacia,Brown hyena,2026-08-28 00:19:15
Pan,Lion,2026-08-28 03:56:43
Pan,Lion,2026-08-28 04:00:32
Spring,Lion,2026-08-28 04:45:41
Acacia,Brown hyena,2026-08-28 05:25:58
Pan,Sandgrouse,2026-08-28 08:32:45
Acacia,Springbok,2026-08-28 15:12:33
Acacia,Springbok,2026-08-28 15:16:59
Acacia,Elephant,2026-08-28 16:28:52
Acacia,Springbok,2026-08-28 17:07:41
Acacia,Springbok,2026-08-28 17:10:10
Spring,Sandgrouse,2026-08-28 17:55:14
Spring,Springbok,2026-08-29 07:36:17
Spring,Springbok,2026-08-29 07:37:31
Spring,Springbok,2026-08-29 07:40:54
Acacia,Springbok,2026-08-29 10:58:31
Pan,Springbok,2026-08-29 14:53:39
Pan,Elephant,2026-08-29 15:22:57
Pan,Lion,2026-08-29 21:02:50
Pan,Lion,2026-08-29 21:09:09
Acacia,Brown hyena,2026-08-30 00:28:41
Acacia,Brown hyena,2026-08-30 00:33:57
Acacia,Brown hyena,2026-08-30 00:39:08
Acacia,Brown hyena,2026-08-30 05:26:39
Spring,Springbok,2026-08-30 07:55:06
Spring,Springbok,2026-08-30 07:58:30
Spring,Springbok,2026-08-30 07:59:55
Acacia,Springbok,2026-08-30 09:31:01
Pan,Elephant,2026-08-30 17:18:52
Spring,Lion,2026-08-30 20:33:41
Spring,Lion,2026-08-30 20:34:47
Spring,Lion,2026-08-30 20:38:42
Spring,Leopard,2026-08-30 21:05:17
Acacia,Sandgrouse,2026-08-31 08:37:34
Acacia,Springbok,2026-08-31 14:34:03
Acacia,Brown hyena,2026-08-31 22:46:24
Acacia,Brown hyena,2026-09-01 01:26:19
Acacia,Springbok,2026-09-01 09:36:17
Acacia,Springbok,2026-09-01 09:36:20
Pan,Springbok,2026-09-01 16:59:49
Spring,Brown hyena,2026-09-01 22:07:39
Acacia,Springbok,2026-09-02 07:34:20
Spring,Sandgrouse,2026-09-02 07:52:38
Spring,Sandgrouse,2026-09-02 07:53:25
Spring,Sandgrouse,2026-09-02 07:57:49
Acacia,Springbok,2026-09-02 08:17:41
Acacia,Springbok,2026-09-02 10:35:10
Spring,Brown hyena,2026-09-03 00:01:10
Acacia,Brown hyena,2026-09-03 01:13:21
Acacia,Brown hyena,2026-09-03 01:17:25
Acacia,Brown hyena,2026-09-03 01:17:56
Acacia,Leopard,2026-09-03 05:13:03
Pan,Sandgrouse,2026-09-03 08:00:59
Acacia,Sandgrouse,2026-09-03 08:31:43
Acacia,Sandgrouse,2026-09-03 08:57:10
Acacia,Elephant,2026-09-03 15:32:33
Spring,Brown hyena,2026-09-04 00:00:29
Spring,Brown hyena,2026-09-04 00:04:12
Spring,Brown hyena,2026-09-04 00:06:28
Pan,Sandgrouse,2026-09-04 07:29:26
Spring,Sandgrouse,2026-09-04 07:48:22
Pan,Sandgrouse,2026-09-05 08:11:17
Pan,Springbok,2026-09-05 09:34:17
Pan,Springbok,2026-09-06 14:30:05
Acacia,Elephant,2026-09-06 15:17:44
Pan,Elephant,2026-09-06 18:22:08
Acacia,Lion,2026-09-06 18:28:53
Acacia,Brown hyena,2026-09-06 20:39:48
Acacia,Brown hyena,2026-09-06 20:42:32
Acacia,Brown hyena,2026-09-06 20:43:15
Acacia,Lion,2026-09-07 07:11:35
Acacia,Lion,2026-09-07 07:17:11
Acacia,Lion,2026-09-07 07:20:44
Acacia,Sandgrouse,2026-09-07 09:19:48
Acacia,Sandgrouse,2026-09-07 09:24:31
Acacia,Sandgrouse,2026-09-07 09:28:12
Acacia,Springbok,2026-09-07 14:30:33
Pan,Brown hyena,2026-09-08 01:56:20
Pan,Brown hyena,2026-09-08 02:00:22
Pan,Brown hyena,2026-09-08 02:02:50
Acacia,Sandgrouse,2026-09-08 07:47:06
Acacia,Springbok,2026-09-08 08:53:53
Acacia,Springbok,2026-09-08 08:56:08
Pan,Springbok,2026-09-08 10:14:03
Acacia,Lion,2026-09-08 20:22:39
Acacia,Lion,2026-09-08 20:24:49
Acacia,Lion,2026-09-08 20:29:49
Acacia,Brown hyena,2026-09-08 22:46:23
Acacia,Brown hyena,2026-09-08 22:50:22
Acacia,Brown hyena,2026-09-08 22:56:51
Acacia,Brown hyena,2026-09-09 02:37:33
Acacia,Brown hyena,2026-09-09 02:43:02
Acacia,Brown hyena,2026-09-09 02:45:21
Pan,Sandgrouse,2026-09-09 07:03:15
Pan,Sandgrouse,2026-09-09 07:06:22
Pan,Sandgrouse,2026-09-09 07:12:49
Pan,Springbok,2026-09-09 14:52:02
Pan,Brown hyena,2026-09-09 22:41:12
Acacia,Springbok,2026-09-10 10:27:34
Pan,Springbok,2026-09-10 16:34:04
Pan,Elephant,2026-09-10 17:05:58
Pan,Elephant,2026-09-10 17:10:58
Pan,Elephant,2026-09-10 17:13:20
Pan,Brown hyena,2026-09-11 00:34:17
Pan,Brown hyena,2026-09-11 00:37:28
Pan,Brown hyena,2026-09-11 00:38:21
Pan,Lion,2026-09-11 06:09:15
Acacia,Sandgrouse,2026-09-11 08:08:43
Pan,Springbok,2026-09-11 09:53:38
Pan,Springbok,2026-09-11 09:59:58
Pan,Springbok,2026-09-11 10:01:06
Pan,Springbok,2026-09-11 10:32:44
Pan,Springbok,2026-09-11 10:37:39
Pan,Springbok,2026-09-11 10:41:55
Acacia,Springbok,2026-09-11 16:21:30
Pan,Brown hyena,2026-09-11 23:41:24
Acacia,Brown hyena,2026-09-12 03:39:27
Acacia,Elephant,2026-09-12 11:37:47
Pan,Springbok,2026-09-12 13:06:27
Acacia,Springbok,2026-09-12 18:13:06
Pan,Brown hyena,2026-09-13 01:33:01
Pan,Sandgrouse,2026-09-13 08:27:53
Pan,Elephant,2026-09-13 12:41:22
Pan,Springbok,2026-09-14 08:09:24
Acacia,Elephant,2026-09-14 13:46:59
Acacia,Elephant,2026-09-14 13:48:23
Pan,Lion,2026-09-14 17:30:57
Pan,Lion,2026-09-14 17:31:55
Pan,Lion,2026-09-14 17:34:44
Acacia,Elephant,2026-09-14 19:31:53
Acacia,Elephant,2026-09-14 19:37:21
Acacia,Brown hyena,2026-09-14 19:57:04
Acacia,Brown hyena,2026-09-14 21:36:18
Pan,Sandgrouse,2026-09-15 07:53:45
Acacia,Sandgrouse,2026-09-15 07:54:54
Acacia,Springbok,2026-09-15 16:28:13
Pan,Brown hyena,2026-09-15 22:38:25
Pan,Brown hyena,2026-09-15 22:40:58
Pan,Brown hyena,2026-09-15 22:43:10
Pan,Sandgrouse,2026-09-16 07:43:31
Pan,Springbok,2026-09-16 08:59:29
Pan,Springbok,2026-09-16 09:03:32
Pan,Springbok,2026-09-16 09:09:50
Pan,Springbok,2026-09-16 16:10:35
Acacia,Springbok,2026-09-16 18:09:54
Acacia,Springbok,2026-09-16 18:10:06
Pan,Lion,2026-09-17 05:23:38
Acacia,Sandgrouse,2026-09-17 08:00:16
Acacia,Lion,2026-09-18 05:03:35
Pan,Springbok,2026-09-18 08:28:43
Acacia,Sandgrouse,2026-09-18 18:18:21
Acacia,Sandgrouse,2026-09-18 18:24:04
Acacia,Brown hyena,2026-09-19 02:30:54
Acacia,Brown hyena,2026-09-19 02:33:14
Acacia,Brown hyena,2026-09-19 02:35:38
Acacia,Sandgrouse,2026-09-19 07:08:58
Acacia,Sandgrouse,2026-09-19 07:11:45
Acacia,Sandgrouse,2026-09-19 07:15:50
Acacia,Elephant,2026-09-19 13:27:06
Acacia,Elephant,2026-09-19 13:29:57
Acacia,Elephant,2026-09-19 13:31:48
Acacia,Brown hyena,2026-09-19 21:11:56
Acacia,Lion,2026-09-20 01:44:34
Acacia,Elephant,2026-09-20 11:07:41
Acacia,Brown hyena,2026-09-21 00:22:55
Acacia,Springbok,2026-09-21 18:23:23
Acacia,Elephant,2026-09-21 20:23:04
Acacia,Elephant,2026-09-21 20:24:03
Acacia,Elephant,2026-09-21 20:29:15
Acacia,Springbok,2026-09-23 09:56:57
Acacia,Brown hyena,2026-09-23 22:58:47
Acacia,Brown hyena,2026-09-23 23:02:07
Acacia,Brown hyena,2026-09-23 23:05:28
Acacia,Sandgrouse,2026-09-24 07:29:11
Acacia,Sandgrouse,2026-09-24 07:33:52
Acacia,Elephant,2026-09-24 19:58:33
Acacia,Lion,2026-09-24 21:05:11
Acacia,Lion,2026-09-25 05:04:40
Acacia,Springbok,2026-09-25 09:47:18
Acacia,Elephant,2026-09-25 19:52:28
Acacia,Elephant,2026-09-25 19:56:03
Acacia,Brown hyena,2026-09-25 22:56:21
Acacia,Brown hyena,2026-09-25 22:59:55
Acacia,Brown hyena,2026-09-25 23:04:37
Acacia,Springbok,2026-09-26 17:06:40
Acacia,Springbok,2026-09-26 17:11:28
Acacia,Brown hyena,2026-09-26 23:12:13
Acacia,Brown hyena,2026-09-26 23:17:46
Acacia,Springbok,2026-09-27 09:41:22
Acacia,Springbok,2026-09-27 17:50:49
Acacia,Springbok,2026-09-27 17:56:47
Acacia,Springbok,2026-09-28 07:29:19
Acacia,Sandgrouse,2026-09-29 08:18:20
Acacia,Springbok,2026-09-29 16:08:36
Acacia,Springbok,2026-09-29 16:14:14
Acacia,Elephant,2026-09-29 18:41:27
Acacia,Springbok,2026-10-01 08:38:00
Acacia,Springbok,2026-10-01 10:06:55
Acacia,Springbok,2026-10-01 10:10:58
Acacia,Springbok,2026-10-01 10:13:07
Acacia,Lion,2026-10-01 21:45:33
Acacia,Lion,2026-10-01 21:50:58
Acacia,Lion,2026-10-01 21:55:29
Acacia,Springbok,2026-10-02 09:36:29
Acacia,Springbok,2026-10-02 09:41:05
Pan,Springbok,2026-10-02 11:03:49
Acacia,Elephant,2026-10-02 12:19:14
Acacia,Elephant,2026-10-02 12:22:46
Acacia,Springbok,2026-10-02 16:05:16
Acacia,Springbok,2026-10-02 16:57:42
Acacia,Springbok,2026-10-02 17:01:11
Acacia,Springbok,2026-10-02 17:02:55
Pan,Springbok,2026-10-03 06:31:30
Pan,Springbok,2026-10-03 06:37:40
Pan,Springbok,2026-10-03 06:39:46
Acacia,Sandgrouse,2026-10-03 07:33:44
Pan,Springbok,2026-10-03 07:38:42
Pan,Elephant,2026-10-03 09:33:48
Acacia,Springbok,2026-10-03 16:49:01
Pan,Lion,2026-10-03 20:18:01
Acacia,Springbok,2026-10-03 20:41:19
Pan,Aardvark,2026-10-04 00:04:34
Pan,Springbok,2026-10-04 14:35:20
Pan,Springbok,2026-10-04 14:40:29
Acacia,Elephant,2026-10-04 19:27:16
Acacia,Elephant,2026-10-04 19:33:04
Acacia,Elephant,2026-10-04 19:38:18
Acacia,Brown hyena,2026-10-04 22:49:33
Pan,Springbok,2026-10-06 15:25:45
Pan,Springbok,2026-10-06 15:26:09
Pan,Springbok,2026-10-06 15:31:57
Acacia,Sandgrouse,2026-10-07 07:18:40
Acacia,Springbok,2026-10-07 16:36:04
Acacia,Springbok,2026-10-07 16:38:00
Acacia,Springbok,2026-10-07 16:42:33
Acacia,Sandgrouse,2026-10-07 17:56:20
Acacia,Sandgrouse,2026-10-07 18:01:52
Acacia,Springbok,2026-10-07 19:53:09
Acacia,Springbok,2026-10-07 19:54:47
Acacia,Springbok,2026-10-07 19:55:34
Acacia,Springbok,2026-10-08 06:27:48
Acacia,Springbok,2026-10-08 06:31:20
Acacia,Springbok,2026-10-08 06:36:23
Acacia,Springbok,2026-10-08 08:10:27
Pan,Elephant,2026-10-08 11:13:42
Pan,Lion,2026-10-09 00:03:45
Acacia,Brown hyena,2026-10-09 00:20:57
Pan,Sandgrouse,2026-10-09 07:47:03
Pan,Springbok,2026-10-09 07:59:17
Pan,Springbok,2026-10-09 08:02:50
Acacia,Sandgrouse,2026-10-09 08:19:45
Acacia,Sandgrouse,2026-10-09 08:25:34
Acacia,Sandgrouse,2026-10-09 08:30:05
Acacia,Elephant,2026-10-09 16:30:53
Pan,Lion,2026-10-09 18:02:52
Pan,Lion,2026-10-09 18:05:08
Pan,Lion,2026-10-09 18:05:52
Pan,Lion,2026-10-10 07:05:55
Pan,Lion,2026-10-10 07:10:45
Pan,Lion,2026-10-10 07:11:30
Acacia,Springbok,2026-10-10 08:44:55
Acacia,Elephant,2026-10-10 09:55:54
Acacia,Elephant,2026-10-10 09:58:52
Pan,Springbok,2026-10-10 16:58:39
Pan,Lion,2026-10-11 18:26:21
Pan,Lion,2026-10-11 18:27:54
Pan,Lion,2026-10-11 18:34:03
Pan,Sandgrouse,2026-10-12 18:20:53
Pan,Lion,2026-10-13 00:01:25
Pan,Sandgrouse,2026-10-13 07:45:48
Pan,Sandgrouse,2026-10-13 07:47:01
Pan,Sandgrouse,2026-10-13 07:50:36
Acacia,Springbok,2026-10-13 09:51:00
Acacia,Springbok,2026-10-13 09:51:20
Acacia,Springbok,2026-10-13 09:55:04
Pan,Lion,2026-10-13 21:36:54
Pan,Lion,2026-10-13 21:40:23
Acacia,Brown hyena,2026-10-13 22:17:51
Acacia,Brown hyena,2026-10-13 22:23:15
Acacia,Brown hyena,2026-10-13 22:25:18
Pan,Elephant,2026-10-14 15:29:51
Acacia,Brown hyena,2026-10-15 01:35:40
Pan,Springbok,2026-10-15 09:08:17
Pan,Springbok,2026-10-15 09:12:16
Pan,Springbok,2026-10-15 09:16:03
Pan,Elephant,2026-10-15 12:19:21
Pan,Elephant,2026-10-15 12:27:02
Acacia,Lion,2026-10-15 20:35:37
Acacia,Lion,2026-10-15 20:40:06
Acacia,Aardvark,2026-10-16 01:32:52
Acacia,Aardvark,2026-10-16 01:38:15
Pan,Elephant,2026-10-16 17:16:39
Acacia,Springbok,2026-10-16 17:28:17
Pan,Elephant,2026-10-16 18:59:39
Pan,Elephant,2026-10-16 19:05:46
Acacia,Sandgrouse,2026-10-17 07:39:33
Acacia,Springbok,2026-10-17 09:17:10
Acacia,Elephant,2026-10-17 12:02:23
Acacia,Elephant,2026-10-17 12:07:23
Pan,Elephant,2026-10-17 16:23:52
Pan,Elephant,2026-10-17 16:26:47
Acacia,Springbok,2026-10-17 17:59:52
Acacia,Leopard,2026-10-17 20:29:42
Acacia,Leopard,2026-10-17 20:31:17
Acacia,Leopard,2026-10-17 20:33:34
Pan,Brown hyena,2026-10-18 01:40:14
Acacia,Sandgrouse,2026-10-18 18:08:04
Pan,Elephant,2026-10-18 19:26:24
Acacia,Springbok,2026-10-19 06:04:49
Acacia,Springbok,2026-10-19 07:09:11
Acacia,Springbok,2026-10-19 09:02:04
Acacia,Springbok,2026-10-19 16:10:23
Acacia,Springbok,2026-10-19 16:11:41
Acacia,Springbok,2026-10-19 16:14:36
Pan,Elephant,2026-10-19 17:52:28
Pan,Elephant,2026-10-19 17:55:16
Pan,Elephant,2026-10-19 19:47:31
Pan,Elephant,2026-10-19 19:48:57
Acacia,Elephant,2026-10-20 11:59:33
Pan,Elephant,2026-10-20 19:28:49
Pan,Brown hyena,2026-10-20 21:05:43
Pan,Brown hyena,2026-10-20 21:10:49
Pan,Brown hyena,2026-10-20 21:12:15
Acacia,Brown hyena,2026-10-21 00:39:33
Acacia,Sandgrouse,2026-10-21 06:17:19
Acacia,Brown hyena,2026-10-23 00:57:42
Acacia,Lion,2026-10-23 05:25:39
Acacia,Lion,2026-10-23 05:30:21
Acacia,Lion,2026-10-23 05:30:58
Acacia,Springbok,2026-10-23 09:41:51
Acacia,Springbok,2026-10-23 09:47:25
Acacia,Brown hyena,2026-10-23 19:25:47
Acacia,Brown hyena,2026-10-23 23:46:14
Pan,Brown hyena,2026-10-24 00:00:41
Pan,Springbok,2026-10-24 06:01:32
Pan,Springbok,2026-10-24 06:02:15
Pan,Springbok,2026-10-24 06:07:02
Acacia,Springbok,2026-10-24 08:54:35
Pan,Springbok,2026-10-24 09:34:11
Acacia,Brown hyena,2026-10-24 23:46:00
Acacia,Brown hyena,2026-10-24 23:49:10
Acacia,Brown hyena,2026-10-24 23:55:19
Pan,Lion,2026-10-25 23:35:10
Pan,Sandgrouse,2026-10-26 06:29:59
Pan,Sandgrouse,2026-10-26 06:32:08
Acacia,Lion,2026-10-26 19:49:55
Acacia,Lion,2026-10-26 19:51:46
Acacia,Lion,2026-10-26 19:57:44
Acacia,Elephant,2026-10-27 13:40:22
Acacia,Elephant,2026-10-27 13:42:31
Acacia,Elephant,2026-10-28 12:27:40
Pan,Springbok,2026-10-28 17:30:02
Pan,Brown hyena,2026-10-28 23:13:50
Acacia,Elephant,2026-10-29 17:13:08
Acacia,Lion,2026-10-30 06:10:38
Acacia,Lion,2026-10-30 06:16:28
Acacia,Lion,2026-10-30 06:19:33
Acacia,Sandgrouse,2026-10-30 07:15:42
Pan,Elephant,2026-10-30 15:54:44
Pan,Elephant,2026-10-30 21:24:10
Acacia,Leopard,2026-10-30 22:04:43
Acacia,Leopard,2026-10-30 22:11:20
Acacia,Leopard,2026-10-30 22:12:50
Acacia,Springbok,2026-10-31 07:35:54
Acacia,Springbok,2026-10-31 07:37:23
