1 to 100: b54f6941
101 to 200: 95532831
201 to 300: adebbf86
301 to 400: d485062a
401 to 500: fc64c816
501 to 600: c76d36c1
601 to 700: f50b1287
701 to 800: 3ae171e2
801 to 900: 21a79366
901 to 1000: 2908646c
1001 to 1100: ae9baa83
1101 to 1200: 2ffb5440
1201 to 1300: 47ac4689
1301 to 1400: ff934191
1401 to 1500: 666c7e55
1501 to 1600: 8d870a9f
1601 to 1700: ac7df0f5
1701 to 1800: a4d3577b
1801 to 1900: c6237b20
1901 to 2000: 61868ae3
2001 to 2100: 08cada3c
2101 to 2200: 887b5baa
2201 to 2300: 9966dcf3
2301 to 2400: b8934f4a
2401 to 2500: 4723d5a9
2501 to 2600: 06254b4e
2601 to 2700: d0be94ef
2701 to 2800: be0fae20
2801 to 2900: 4a02b98c
2901 to 3000: fa89efaf
3001 to 3100: 6977a55f
3101 to 3200: c9d00d58
3201 to 3300: 68d97e54
3301 to 3400: f2dd672f
3401 to 3500: 0613b487
3501 to 3600: d7bf7b3e
3601 to 3700: 4aa7386e
3701 to 3800: e89beda4
3801 to 3900: 1f03f68f
3901 to 4000: c217d9cc
4001 to 4100: ddf50514
4101 to 4200: 6391f487
4201 to 4300: 722513b1
4301 to 4400: b61cb4dd
4401 to 4500: 5372b4e4
4501 to 4600: 7b36369e
4601 to 4700: 2dd52264
4701 to 4800: fd47570f
4801 to 4900: 21e864b2
4901 to 5000: 0130e57e
5001 to 5100: 59809b5a
5101 to 5200: 75ddfb6a
5201 to 5300: ad01c486
5301 to 5400: 676598db
5401 to 5500: 3f31ccf9
5501 to 5600: 33533f76
5601 to 5700: e5fae9ef
5701 to 5800: ffdb953d
5801 to 5900: d3ec5673
5901 to 6000: cafd3c70
6001 to 6100: c1f529a1
6101 to 6200: 5e5987f2
6201 to 6300: 14c2ae8b
6301 to 6400: c4705765
6401 to 6500: 3984518b
6501 to 6600: 163962d1
6601 to 6700: a2b47cf7
6701 to 6800: 1059172a
6801 to 6900: bad8160e
6901 to 7000: f0519004
7001 to 7100: e800deb0
7101 to 7200: 269eb509
7201 to 7300: e30e34d9
7301 to 7400: 1129efab
7401 to 7500: faf05724
7501 to 7600: c1cba779
7601 to 7700: 23929b7e
7701 to 7800: 83d15b15
7801 to 7900: 05739ca0
7901 to 8000: 913b58ba
8001 to 8100: cf2e4f50
8101 to 8200: c9ec3028
8201 to 8300: 5de5b78b
8301 to 8400: f467faa9
8401 to 8500: 8b98f2a4
8501 to 8600: 2b817621
8601 to 8700: c610033f
8701 to 8800: 8c1298fd
8801 to 8900: 3de94c81
8901 to 9000: b1db6062
9001 to 9100: 3d075b8a
9101 to 9200: c0b8ad69
9201 to 9300: a2c84876
9301 to 9400: 3abe40f3
9401 to 9500: 4cbcc0f4
9501 to 9600: 6a5eb8c5
9601 to 9700: 03d431a5
9701 to 9800: bd37a4bd
9801 to 9900: 6438a3de
9901 to 9999: 6383f11f
