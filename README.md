# Mystery Group Examiner

A TCP tutor that hides a small group and answers a limited number of multiplication questions.
