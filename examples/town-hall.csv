time,folder,desk,event,urgency
2026-11-02 08:14,F007,Intake,in,
2026-11-02 09:08,F001,Intake,in,
2026-11-02 09:47,F006,Intake,in,urgent
2026-11-02 10:00,F007,Intake,stamp,
2026-11-02 10:05,F001,Intake,stamp,
2026-11-02 10:08,F006,Intake,stamp,
2026-11-02 10:10,F003,Intake,in,urgent
2026-11-02 11:09,F001,Planning,in,
2026-11-02 11:14,F006,Planning,in,
2026-11-02 11:16,F007,Planning,in,
2026-11-02 11:19,F008,Intake,in,
2026-11-02 13:33,F005,Intake,in,
2026-11-02 14:29,F004,Intake,in,
2026-11-02 14:50,F002,Intake,in,
2026-11-02 15:02,F003,Intake,stamp,
2026-11-02 15:04,F008,Intake,stamp,
2026-11-02 15:06,F005,Intake,stamp,
2026-11-02 15:11,F004,Intake,stamp,
2026-11-02 15:14,F002,Intake,stamp,
2026-11-03 08:05,F003,Planning,in,
2026-11-03 08:05,F008,Planning,in,
2026-11-03 08:11,F002,Planning,in,
2026-11-03 08:15,F004,Planning,in,
2026-11-03 08:19,F005,Planning,in,
2026-11-03 08:51,F015,Intake,in,urgent
2026-11-03 09:52,F011,Intake,in,
2026-11-03 10:00,F015,Intake,stamp,
2026-11-03 10:04,F011,Intake,stamp,
2026-11-03 10:28,F012,Intake,in,
2026-11-03 10:33,F005,Planning,stamp,
2026-11-03 10:36,F004,Planning,stamp,
2026-11-03 10:40,F002,Planning,stamp,
2026-11-03 10:45,F008,Planning,stamp,
2026-11-03 10:47,F003,Planning,stamp,
2026-11-03 10:50,F007,Planning,stamp,
2026-11-03 10:55,F006,Planning,stamp,
2026-11-03 10:56,F010,Intake,in,urgent
2026-11-03 11:06,F002,Treasury,in,
2026-11-03 11:10,F004,Treasury,in,
2026-11-03 11:10,F006,Treasury,in,
2026-11-03 11:11,F005,Treasury,in,
2026-11-03 11:13,F007,Treasury,in,
2026-11-03 11:15,F008,Treasury,in,
2026-11-03 11:16,F015,Planning,in,
2026-11-03 11:17,F003,Treasury,in,
2026-11-03 11:19,F011,Planning,in,
2026-11-03 11:33,F013,Intake,in,
2026-11-03 12:13,F009,Intake,in,
2026-11-03 12:44,F014,Intake,in,
2026-11-03 13:03,F005,Treasury,stamp,
2026-11-03 13:08,F006,Treasury,stamp,
2026-11-03 13:11,F007,Treasury,stamp,
2026-11-03 13:13,F002,Treasury,stamp,
2026-11-03 13:16,F008,Treasury,stamp,
2026-11-03 13:20,F003,Treasury,stamp,
2026-11-03 13:24,F004,Treasury,stamp,
2026-11-03 14:07,F006,Mayor,in,
2026-11-03 14:08,F007,Mayor,in,
2026-11-03 14:09,F005,Mayor,in,
2026-11-03 14:10,F016,Intake,in,
2026-11-03 14:11,F004,Mayor,in,
2026-11-03 14:12,F003,Mayor,in,
2026-11-03 14:13,F002,Mayor,in,
2026-11-03 14:13,F008,Mayor,in,
2026-11-03 15:04,F012,Intake,stamp,
2026-11-03 15:07,F010,Intake,stamp,
2026-11-03 15:11,F013,Intake,stamp,
2026-11-03 15:16,F009,Intake,stamp,
2026-11-03 15:21,F014,Intake,stamp,
2026-11-03 15:23,F016,Intake,stamp,
2026-11-03 16:04,F006,Mayor,stamp,
2026-11-03 16:07,F003,Mayor,stamp,
2026-11-03 16:12,F007,Mayor,stamp,
2026-11-03 16:14,F005,Mayor,stamp,
2026-11-03 16:19,F004,Mayor,stamp,
2026-11-03 16:23,F002,Mayor,stamp,
2026-11-03 16:26,F008,Mayor,stamp,
2026-11-04 08:09,F010,Planning,in,
2026-11-04 08:12,F016,Planning,in,
2026-11-04 08:14,F013,Planning,in,
2026-11-04 08:14,F014,Planning,in,
2026-11-04 08:18,F009,Planning,in,
2026-11-04 08:18,F012,Planning,in,
2026-11-04 09:30,F023,Intake,in,
2026-11-04 09:32,F024,Intake,in,
2026-11-04 10:04,F023,Intake,stamp,
2026-11-04 10:08,F024,Intake,stamp,
2026-11-04 10:30,F012,Planning,stamp,
2026-11-04 10:33,F009,Planning,stamp,
2026-11-04 10:36,F014,Planning,stamp,
2026-11-04 10:40,F013,Planning,stamp,
2026-11-04 10:44,F016,Planning,stamp,
2026-11-04 10:48,F010,Planning,stamp,
2026-11-04 10:53,F011,Planning,stamp,
2026-11-04 11:05,F024,Planning,in,
2026-11-04 11:06,F011,Treasury,in,
2026-11-04 11:07,F012,Treasury,in,
2026-11-04 11:09,F009,Treasury,in,
2026-11-04 11:12,F010,Treasury,in,
2026-11-04 11:12,F016,Treasury,in,
2026-11-04 11:15,F013,Treasury,in,
2026-11-04 11:15,F014,Treasury,in,
2026-11-04 11:17,F023,Planning,in,
2026-11-04 11:32,F018,Intake,in,
2026-11-04 11:54,F021,Intake,in,
2026-11-04 12:08,F017,Intake,in,
2026-11-04 12:35,F019,Intake,in,
2026-11-04 13:03,F014,Treasury,stamp,
2026-11-04 13:06,F013,Treasury,stamp,
2026-11-04 13:10,F011,Treasury,stamp,
2026-11-04 13:15,F012,Treasury,stamp,
2026-11-04 13:17,F016,Treasury,stamp,
2026-11-04 13:19,F009,Treasury,stamp,
2026-11-04 13:24,F010,Treasury,stamp,
2026-11-04 14:06,F013,Mayor,in,
2026-11-04 14:07,F016,Mayor,in,
2026-11-04 14:08,F011,Mayor,in,
2026-11-04 14:08,F012,Mayor,in,
2026-11-04 14:11,F014,Mayor,in,
2026-11-04 14:12,F009,Mayor,in,
2026-11-04 14:15,F010,Mayor,in,
2026-11-04 14:42,F020,Intake,in,
2026-11-04 14:51,F022,Intake,in,urgent
2026-11-04 15:00,F018,Intake,stamp,
2026-11-04 15:02,F021,Intake,stamp,
2026-11-04 15:04,F017,Intake,stamp,
2026-11-04 15:08,F019,Intake,stamp,
2026-11-04 15:12,F020,Intake,stamp,
2026-11-04 15:15,F022,Intake,stamp,
2026-11-05 08:06,F020,Planning,in,
2026-11-05 08:08,F019,Planning,in,
2026-11-05 08:10,F022,Planning,in,
2026-11-05 08:12,F021,Planning,in,
2026-11-05 08:15,F026,Intake,in,
2026-11-05 08:17,F017,Planning,in,
2026-11-05 08:18,F018,Planning,in,
2026-11-05 08:30,F029,Intake,in,
2026-11-05 08:36,F032,Intake,in,
2026-11-05 09:04,F030,Intake,in,
2026-11-05 09:54,F025,Intake,in,
2026-11-05 10:02,F026,Intake,stamp,
2026-11-05 10:06,F029,Intake,stamp,
2026-11-05 10:09,F032,Intake,stamp,
2026-11-05 10:13,F030,Intake,stamp,
2026-11-05 10:15,F025,Intake,stamp,
2026-11-05 10:31,F018,Planning,stamp,
2026-11-05 10:33,F017,Planning,stamp,
2026-11-05 10:36,F021,Planning,stamp,
2026-11-05 10:38,F022,Planning,stamp,
2026-11-05 10:43,F019,Planning,stamp,
2026-11-05 10:46,F020,Planning,stamp,
2026-11-05 10:48,F023,Planning,stamp,
2026-11-05 11:07,F030,Planning,in,
2026-11-05 11:08,F022,Treasury,in,
2026-11-05 11:10,F021,Treasury,in,
2026-11-05 11:11,F017,Treasury,in,
2026-11-05 11:11,F032,Planning,in,
2026-11-05 11:12,F020,Treasury,in,
2026-11-05 11:13,F025,Planning,in,
2026-11-05 11:14,F019,Treasury,in,
2026-11-05 11:15,F023,Treasury,in,
2026-11-05 11:16,F029,Planning,in,
2026-11-05 11:18,F018,Treasury,in,
2026-11-05 11:19,F026,Planning,in,
2026-11-05 12:54,F027,Intake,in,
2026-11-05 13:04,F022,Treasury,stamp,
2026-11-05 13:08,F020,Treasury,stamp,
2026-11-05 13:13,F021,Treasury,stamp,
2026-11-05 13:16,F017,Treasury,stamp,
2026-11-05 13:20,F023,Treasury,stamp,
2026-11-05 13:23,F019,Treasury,stamp,
2026-11-05 13:26,F018,Treasury,stamp,
2026-11-05 13:37,F028,Intake,in,
2026-11-05 14:05,F021,Mayor,in,
2026-11-05 14:05,F022,Mayor,in,
2026-11-05 14:11,F019,Mayor,in,
2026-11-05 14:15,F018,Mayor,in,
2026-11-05 14:17,F023,Mayor,in,
2026-11-05 14:18,F017,Mayor,in,
2026-11-05 14:18,F020,Mayor,in,
2026-11-05 15:04,F027,Intake,stamp,
2026-11-05 15:07,F028,Intake,stamp,
2026-11-05 15:28,F031,Intake,in,urgent
2026-11-06 08:18,F027,Planning,in,
2026-11-06 08:19,F028,Planning,in,
2026-11-06 09:08,F039,Intake,in,urgent
2026-11-06 10:02,F031,Intake,stamp,
2026-11-06 10:06,F039,Intake,stamp,
2026-11-06 10:33,F028,Planning,stamp,
2026-11-06 10:38,F027,Planning,stamp,
2026-11-06 10:41,F026,Planning,stamp,
2026-11-06 10:44,F029,Planning,stamp,
2026-11-06 10:46,F025,Planning,stamp,
2026-11-06 10:51,F032,Planning,stamp,
2026-11-06 10:54,F030,Planning,stamp,
2026-11-06 11:06,F028,Treasury,in,
2026-11-06 11:06,F032,Treasury,in,
2026-11-06 11:10,F029,Treasury,in,
2026-11-06 11:14,F025,Treasury,in,
2026-11-06 11:14,F030,Treasury,in,
2026-11-06 11:14,F039,Planning,in,
2026-11-06 11:17,F031,Planning,in,
2026-11-06 11:18,F026,Treasury,in,
2026-11-06 11:18,F027,Treasury,in,
2026-11-06 12:32,F037,Intake,in,urgent
2026-11-06 12:33,F036,Intake,in,
2026-11-06 12:40,F034,Intake,in,
2026-11-06 13:02,F026,Treasury,stamp,
2026-11-06 13:04,F025,Treasury,stamp,
2026-11-06 13:08,F028,Treasury,stamp,
2026-11-06 13:10,F032,Treasury,stamp,
2026-11-06 13:12,F027,Treasury,stamp,
2026-11-06 13:14,F029,Treasury,stamp,
2026-11-06 13:17,F030,Treasury,stamp,
2026-11-06 14:05,F032,Mayor,in,
2026-11-06 14:07,F030,Mayor,in,
2026-11-06 14:08,F029,Mayor,in,
2026-11-06 14:11,F027,Mayor,in,
2026-11-06 14:11,F038,Intake,in,urgent
2026-11-06 14:14,F026,Mayor,in,
2026-11-06 14:17,F028,Mayor,in,
2026-11-06 14:19,F025,Mayor,in,
2026-11-06 15:02,F037,Intake,stamp,
2026-11-06 15:06,F036,Intake,stamp,
2026-11-06 15:08,F033,Intake,in,
2026-11-06 15:10,F034,Intake,stamp,
2026-11-06 15:15,F038,Intake,stamp,
2026-11-06 15:17,F033,Intake,stamp,
2026-11-06 15:31,F035,Intake,in,
2026-11-06 15:46,F040,Intake,in,
2026-11-06 16:03,F010,Mayor,stamp,
2026-11-06 16:06,F022,Mayor,stamp,
2026-11-06 16:09,F013,Mayor,stamp,
2026-11-06 16:12,F016,Mayor,stamp,
2026-11-06 16:14,F011,Mayor,stamp,
2026-11-06 16:19,F012,Mayor,stamp,
2026-11-06 16:24,F014,Mayor,stamp,
2026-11-06 16:28,F009,Mayor,stamp,
2026-11-06 16:32,F021,Mayor,stamp,
2026-11-06 16:37,F019,Mayor,stamp,
2026-11-06 16:41,F018,Mayor,stamp,
2026-11-06 16:43,F023,Mayor,stamp,
2026-11-06 16:46,F017,Mayor,stamp,
2026-11-06 16:50,F020,Mayor,stamp,
2026-11-06 16:52,F032,Mayor,stamp,
2026-11-06 16:54,F030,Mayor,stamp,
2026-11-06 16:56,F029,Mayor,stamp,
2026-11-06 17:00,F027,Mayor,stamp,
2026-11-06 17:04,F026,Mayor,stamp,
2026-11-06 17:09,F028,Mayor,stamp,
2026-11-06 17:14,F025,Mayor,stamp,
2026-11-07 08:06,F036,Planning,in,
2026-11-07 08:07,F038,Planning,in,
2026-11-07 08:08,F034,Planning,in,
2026-11-07 08:10,F033,Planning,in,
2026-11-07 08:10,F037,Planning,in,
2026-11-09 08:57,F044,Intake,in,urgent
2026-11-09 10:04,F035,Intake,stamp,
2026-11-09 10:08,F040,Intake,stamp,
2026-11-09 10:11,F044,Intake,stamp,
2026-11-09 10:32,F037,Planning,stamp,
2026-11-09 10:36,F033,Planning,stamp,
2026-11-09 10:40,F034,Planning,stamp,
2026-11-09 10:42,F038,Planning,stamp,
2026-11-09 10:45,F036,Planning,stamp,
2026-11-09 10:48,F031,Planning,stamp,
2026-11-09 10:50,F039,Planning,stamp,
2026-11-09 11:02,F048,Intake,in,urgent
2026-11-09 11:05,F036,Treasury,in,
2026-11-09 11:06,F034,Treasury,in,
2026-11-09 11:08,F033,Treasury,in,
2026-11-09 11:08,F035,Planning,in,
2026-11-09 11:08,F038,Treasury,in,
2026-11-09 11:08,F040,Planning,in,
2026-11-09 11:09,F039,Treasury,in,
2026-11-09 11:10,F044,Planning,in,
2026-11-09 11:11,F031,Treasury,in,
2026-11-09 11:17,F037,Treasury,in,
2026-11-09 11:24,F041,Intake,in,urgent
2026-11-09 13:00,F031,Treasury,stamp,
2026-11-09 13:04,F034,Treasury,stamp,
2026-11-09 13:07,F043,Intake,in,
2026-11-09 13:09,F033,Treasury,stamp,
2026-11-09 13:13,F037,Treasury,stamp,
2026-11-09 13:16,F038,Treasury,stamp,
2026-11-09 13:19,F036,Treasury,stamp,
2026-11-09 13:23,F039,Treasury,stamp,
2026-11-09 13:52,F047,Intake,in,
2026-11-09 14:05,F031,Mayor,in,
2026-11-09 14:06,F033,Mayor,in,
2026-11-09 14:06,F039,Mayor,in,
2026-11-09 14:12,F034,Mayor,in,
2026-11-09 14:13,F037,Mayor,in,
2026-11-09 14:17,F038,Mayor,in,
2026-11-09 14:18,F036,Mayor,in,
2026-11-09 14:41,F045,Intake,in,
2026-11-09 15:02,F048,Intake,stamp,
2026-11-09 15:07,F041,Intake,stamp,
2026-11-09 15:11,F043,Intake,stamp,
2026-11-09 15:16,F047,Intake,stamp,
2026-11-09 15:18,F045,Intake,stamp,
2026-11-09 15:36,F046,Intake,in,
2026-11-09 15:47,F042,Intake,in,
2026-11-10 08:06,F041,Planning,in,
2026-11-10 08:06,F048,Planning,in,
2026-11-10 08:08,F043,Planning,in,
2026-11-10 08:09,F047,Planning,in,
2026-11-10 08:10,F045,Planning,in,
2026-11-10 09:04,F049,Intake,in,
2026-11-10 09:12,F050,Intake,in,
2026-11-10 09:45,F056,Intake,in,urgent
2026-11-10 10:03,F046,Intake,stamp,
2026-11-10 10:06,F042,Intake,stamp,
2026-11-10 10:09,F049,Intake,stamp,
2026-11-10 10:11,F050,Intake,stamp,
2026-11-10 10:16,F056,Intake,stamp,
2026-11-10 10:31,F045,Planning,stamp,
2026-11-10 10:36,F047,Planning,stamp,
2026-11-10 10:41,F043,Planning,stamp,
2026-11-10 10:41,F052,Intake,in,
2026-11-10 10:43,F048,Planning,stamp,
2026-11-10 10:47,F041,Planning,stamp,
2026-11-10 10:50,F044,Planning,stamp,
2026-11-10 10:53,F040,Planning,stamp,
2026-11-10 11:05,F042,Planning,in,
2026-11-10 11:05,F047,Treasury,in,
2026-11-10 11:05,F048,Treasury,in,
2026-11-10 11:07,F040,Treasury,in,
2026-11-10 11:09,F045,Treasury,in,
2026-11-10 11:09,F049,Planning,in,
2026-11-10 11:13,F046,Planning,in,
2026-11-10 11:14,F041,Treasury,in,
2026-11-10 11:14,F043,Treasury,in,
2026-11-10 11:14,F044,Treasury,in,
2026-11-10 11:15,F050,Planning,in,
2026-11-10 11:17,F056,Planning,in,
2026-11-10 13:03,F041,Treasury,stamp,
2026-11-10 13:06,F044,Treasury,stamp,
2026-11-10 13:09,F048,Treasury,stamp,
2026-11-10 13:12,F043,Treasury,stamp,
2026-11-10 13:17,F040,Treasury,stamp,
2026-11-10 13:19,F053,Intake,in,
2026-11-10 13:20,F045,Treasury,stamp,
2026-11-10 13:25,F047,Treasury,stamp,
2026-11-10 14:05,F048,Mayor,in,
2026-11-10 14:06,F044,Mayor,in,
2026-11-10 14:08,F047,Mayor,in,
2026-11-10 14:09,F051,Intake,in,urgent
2026-11-10 14:10,F045,Mayor,in,
2026-11-10 14:11,F041,Mayor,in,
2026-11-10 14:13,F043,Mayor,in,
2026-11-10 14:15,F040,Mayor,in,
2026-11-10 14:22,F055,Intake,in,
2026-11-10 15:04,F052,Intake,stamp,
2026-11-10 15:09,F053,Intake,stamp,
2026-11-10 15:14,F051,Intake,stamp,
2026-11-10 15:19,F055,Intake,stamp,
2026-11-10 15:44,F054,Intake,in,
2026-11-10 16:02,F031,Mayor,stamp,
2026-11-10 16:06,F039,Mayor,stamp,
2026-11-10 16:09,F037,Mayor,stamp,
2026-11-10 16:11,F038,Mayor,stamp,
2026-11-10 16:13,F048,Mayor,stamp,
2026-11-10 16:17,F044,Mayor,stamp,
2026-11-10 16:20,F041,Mayor,stamp,
2026-11-10 16:23,F033,Mayor,stamp,
2026-11-10 16:27,F034,Mayor,stamp,
2026-11-10 16:31,F036,Mayor,stamp,
2026-11-10 16:35,F047,Mayor,stamp,
2026-11-10 16:39,F045,Mayor,stamp,
2026-11-10 16:42,F043,Mayor,stamp,
2026-11-10 16:47,F040,Mayor,stamp,
2026-11-11 08:05,F051,Planning,in,
2026-11-11 08:09,F052,Planning,in,
2026-11-11 08:18,F053,Planning,in,
2026-11-11 08:18,F055,Planning,in,
2026-11-11 08:26,F063,Intake,in,
2026-11-11 09:19,F060,Intake,in,urgent
2026-11-11 09:51,F061,Intake,in,
2026-11-11 10:02,F054,Intake,stamp,
2026-11-11 10:05,F063,Intake,stamp,
2026-11-11 10:07,F060,Intake,stamp,
2026-11-11 10:09,F061,Intake,stamp,
2026-11-11 10:33,F055,Planning,stamp,
2026-11-11 10:36,F053,Planning,stamp,
2026-11-11 10:40,F052,Planning,stamp,
2026-11-11 10:43,F051,Planning,stamp,
2026-11-11 10:48,F056,Planning,stamp,
2026-11-11 10:50,F050,Planning,stamp,
2026-11-11 10:55,F046,Planning,stamp,
2026-11-11 11:08,F056,Treasury,in,
2026-11-11 11:11,F050,Treasury,in,
2026-11-11 11:11,F054,Planning,in,
2026-11-11 11:11,F055,Treasury,in,
2026-11-11 11:12,F052,Treasury,in,
2026-11-11 11:13,F060,Planning,in,
2026-11-11 11:13,F063,Planning,in,
2026-11-11 11:14,F051,Treasury,in,
2026-11-11 11:17,F061,Planning,in,
2026-11-11 11:19,F046,Treasury,in,
2026-11-11 11:19,F053,Treasury,in,
2026-11-11 11:21,F064,Intake,in,
2026-11-11 12:52,F059,Intake,in,
2026-11-11 13:02,F053,Treasury,stamp,
2026-11-11 13:04,F052,Treasury,stamp,
2026-11-11 13:09,F046,Treasury,stamp,
2026-11-11 13:10,F058,Intake,in,
2026-11-11 13:11,F051,Treasury,stamp,
2026-11-11 13:15,F055,Treasury,stamp,
2026-11-11 13:19,F056,Treasury,stamp,
2026-11-11 13:22,F050,Treasury,stamp,
2026-11-11 14:05,F046,Mayor,in,
2026-11-11 14:07,F055,Mayor,in,
2026-11-11 14:08,F062,Intake,in,
2026-11-11 14:09,F050,Mayor,in,
2026-11-11 14:11,F053,Mayor,in,
2026-11-11 14:13,F052,Mayor,in,
2026-11-11 14:13,F056,Mayor,in,
2026-11-11 14:18,F051,Mayor,in,
2026-11-11 15:00,F064,Intake,stamp,
2026-11-11 15:02,F059,Intake,stamp,
2026-11-11 15:04,F058,Intake,stamp,
2026-11-11 15:07,F062,Intake,stamp,
2026-11-11 15:18,F057,Intake,in,urgent
2026-11-12 08:07,F059,Planning,in,
2026-11-12 08:09,F064,Planning,in,
2026-11-12 08:12,F058,Planning,in,
2026-11-12 08:18,F062,Planning,in,
2026-11-12 10:00,F057,Intake,stamp,
2026-11-12 10:25,F072,Intake,in,
2026-11-12 10:32,F062,Planning,stamp,
2026-11-12 10:37,F058,Planning,stamp,
2026-11-12 10:42,F064,Planning,stamp,
2026-11-12 10:47,F059,Planning,stamp,
2026-11-12 10:50,F061,Planning,stamp,
2026-11-12 10:52,F063,Planning,stamp,
2026-11-12 10:55,F060,Planning,stamp,
2026-11-12 11:06,F057,Planning,in,
2026-11-12 11:06,F064,Treasury,in,
2026-11-12 11:09,F062,Treasury,in,
2026-11-12 11:09,F063,Treasury,in,
2026-11-12 11:10,F058,Treasury,in,
2026-11-12 11:11,F059,Treasury,in,
2026-11-12 11:13,F061,Treasury,in,
2026-11-12 11:19,F060,Treasury,in,
2026-11-12 11:35,F069,Intake,in,
2026-11-12 12:39,F068,Intake,in,
2026-11-12 13:04,F059,Treasury,stamp,
2026-11-12 13:08,F060,Treasury,stamp,
2026-11-12 13:13,F063,Treasury,stamp,
2026-11-12 13:16,F064,Treasury,stamp,
2026-11-12 13:18,F061,Treasury,stamp,
2026-11-12 13:23,F058,Treasury,stamp,
2026-11-12 13:25,F062,Treasury,stamp,
2026-11-12 14:07,F060,Mayor,in,
2026-11-12 14:10,F058,Mayor,in,
2026-11-12 14:11,F061,Mayor,in,
2026-11-12 14:13,F064,Mayor,in,
2026-11-12 14:15,F063,Mayor,in,
2026-11-12 14:16,F062,Mayor,in,
2026-11-12 14:19,F059,Mayor,in,
2026-11-12 14:33,F070,Intake,in,urgent
2026-11-12 14:45,F066,Intake,in,
2026-11-12 15:04,F072,Intake,stamp,
2026-11-12 15:06,F065,Intake,in,
2026-11-12 15:07,F069,Intake,stamp,
2026-11-12 15:11,F068,Intake,stamp,
2026-11-12 15:15,F070,Intake,stamp,
2026-11-12 15:17,F067,Intake,in,
2026-11-12 15:19,F066,Intake,stamp,
2026-11-12 15:23,F065,Intake,stamp,
2026-11-12 15:25,F067,Intake,stamp,
2026-11-12 15:30,F071,Intake,in,
2026-11-13 08:05,F065,Planning,in,
2026-11-13 08:06,F069,Planning,in,
2026-11-13 08:09,F072,Planning,in,
2026-11-13 08:11,F070,Planning,in,
2026-11-13 08:12,F067,Planning,in,
2026-11-13 08:14,F068,Planning,in,
2026-11-13 08:17,F066,Planning,in,
2026-11-13 09:19,F076,Intake,in,
2026-11-13 10:02,F071,Intake,stamp,
2026-11-13 10:06,F076,Intake,stamp,
2026-11-13 10:18,F078,Intake,in,
2026-11-13 10:28,F074,Intake,in,
2026-11-13 10:30,F066,Planning,stamp,
2026-11-13 10:32,F068,Planning,stamp,
2026-11-13 10:37,F067,Planning,stamp,
2026-11-13 10:40,F070,Planning,stamp,
2026-11-13 10:43,F072,Planning,stamp,
2026-11-13 10:45,F069,Planning,stamp,
2026-11-13 10:49,F065,Planning,stamp,
2026-11-13 11:05,F067,Treasury,in,
2026-11-13 11:10,F066,Treasury,in,
2026-11-13 11:11,F069,Treasury,in,
2026-11-13 11:13,F070,Treasury,in,
2026-11-13 11:14,F065,Treasury,in,
2026-11-13 11:15,F068,Treasury,in,
2026-11-13 11:16,F072,Treasury,in,
2026-11-13 11:17,F076,Planning,in,
2026-11-13 11:19,F071,Planning,in,
2026-11-13 11:28,F075,Intake,in,
2026-11-13 13:04,F068,Treasury,stamp,
2026-11-13 13:08,F070,Treasury,stamp,
2026-11-13 13:10,F065,Treasury,stamp,
2026-11-13 13:14,F069,Treasury,stamp,
2026-11-13 13:16,F066,Treasury,stamp,
2026-11-13 13:20,F072,Treasury,stamp,
2026-11-13 13:23,F067,Treasury,stamp,
2026-11-13 13:27,F073,Intake,in,
2026-11-13 14:06,F070,Mayor,in,
2026-11-13 14:08,F068,Mayor,in,
2026-11-13 14:09,F066,Mayor,in,
2026-11-13 14:13,F067,Mayor,in,
2026-11-13 14:13,F069,Mayor,in,
2026-11-13 14:14,F072,Mayor,in,
2026-11-13 14:15,F065,Mayor,in,
2026-11-13 14:32,F079,Intake,in,urgent
2026-11-13 14:37,F080,Intake,in,
2026-11-13 15:04,F078,Intake,stamp,
2026-11-13 15:07,F074,Intake,stamp,
2026-11-13 15:11,F075,Intake,stamp,
2026-11-13 15:14,F073,Intake,stamp,
2026-11-13 15:16,F079,Intake,stamp,
2026-11-13 15:18,F080,Intake,stamp,
2026-11-13 15:59,F077,Intake,in,
2026-11-13 16:01,F056,Mayor,stamp,
2026-11-13 16:06,F051,Mayor,stamp,
2026-11-13 16:10,F060,Mayor,stamp,
2026-11-13 16:14,F070,Mayor,stamp,
2026-11-13 16:17,F046,Mayor,stamp,
2026-11-13 16:21,F055,Mayor,stamp,
2026-11-13 16:24,F050,Mayor,stamp,
2026-11-13 16:26,F053,Mayor,stamp,
2026-11-13 16:31,F052,Mayor,stamp,
2026-11-13 16:35,F058,Mayor,stamp,
2026-11-13 16:40,F061,Mayor,stamp,
2026-11-13 16:43,F064,Mayor,stamp,
2026-11-13 16:47,F063,Mayor,stamp,
2026-11-13 16:50,F062,Mayor,stamp,
2026-11-13 16:52,F059,Mayor,stamp,
2026-11-13 16:55,F068,Mayor,stamp,
2026-11-13 17:00,F066,Mayor,stamp,
2026-11-13 17:03,F067,Mayor,stamp,
2026-11-13 17:07,F069,Mayor,stamp,
2026-11-13 17:12,F072,Mayor,stamp,
2026-11-13 17:15,F065,Mayor,stamp,
2026-11-14 08:09,F078,Planning,in,
2026-11-14 08:09,F079,Planning,in,
2026-11-14 08:12,F073,Planning,in,
2026-11-14 08:12,F074,Planning,in,
2026-11-14 08:12,F075,Planning,in,
2026-11-14 08:16,F080,Planning,in,
