2988072796f60ffeedb3c15740127124dfc99b3726a38252cac369050aac2a58  couplet.packed
9312fb6e2690672c90d3900dd126fd89dc6a772204b9a3a4288c3baec746c4a8  empty.packed
80375dd1c74d7379464efac130b0075ea79fdd6c31bc8e4f79f61f5ed4ee45ce  grains.packed
011ac3d187e0e1784c60a8fef56b6c40768ccb4334427a522227e957b3f4ff48  index.packed
29dde377f03d2bfb7dc093c4df2effd875e3324e12b6b6aebe43b3c41d98eb31  layouts.packed
0f0d4179107a4b9a6fa811673c62a2650ebcc00fb38e34e7c622a19a6280521c  long.packed
77c027be6b8856701389ac1dae8ea7670f06536ec9d436b7289182511cd9c794  remainders.packed
2590cff29d294e9ad75c8afd660f7431017f7eb42e779ffab143e2321e748c2f  scattered.packed
39e4e810f79ecb772b5572831eef55e73e8f8865e3421b94815263d44c101675  stanza.packed
88fe70b5a4494f6cec1efb9d84c65f874358e8b38fe2e103353ce875c4ac15a7  couplet.report
468f872c9e540d2795e0ad1b778741ffabdbc716e569772ed63d30ed1cf7698e  empty.report
ce96f65b1f0e98115a2cc28a8d37cc4d21fa70cc9f6ae28c927ad1a6ccb9df1b  grains.report
6d90a98e22131e7c626e8fb2682e1293113ba1a34a7c1683d1ac742341b45eb9  index.report
c52017f03616c87045b1f67a61ee5fb293500a9a2364eeb9e1be76497a041c2e  layouts.report
c4f0c109dcb9dfff952a71b6dc51e626be32f2f302f7d7092843e1ee4196bb4d  long.report
09573d7807de47c24bc20880fc637a7ae42f6ee4574b3ecae406d50a36f80905  remainders.report
dd4455938fdaa177c22997c1cb6ad5db6a296b4a350310ae75406f2b4373cb0e  scattered.report
44d8629a66724b9585083c8d20d7ca204274c9abed4685845607c3f3f0c1ea4f  stanza.report
