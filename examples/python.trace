a 0x0e75430 165
a 0x0e78920 32
a 0x0e74fa0 161
a 0x0eb9ec0 67
f 0x0eb9ec0
a 0x0e75fa0 108
f 0x0e75fa0
r 0x0e74fa0 134 0x0e74fa0
f 0x0e78920
f 0x0e74fa0
r 0x0e75430 148 0x0e75430
a 0x0e799b0 192
a 0x0eb9190 88
f 0x0eb9190
f 0x0e75430
a 0x0e73550 96
a 0x0eb9990 55
f 0x0eb9990
a 0x0eb9dd0 57
f 0x0eb9dd0
a 0x0eb9990 53
f 0x0eb9990
a 0x0eb9990 54
f 0x0eb9990
a 0x0eb9dd0 61
f 0x0eb9dd0
a 0x0eb9dd0 57
f 0x0eb9dd0
a 0x0eb9dd0 65
f 0x0eb9dd0
a 0x0e5e960 24
a 0x0ebe5b0 8224
a 0x0ec4b10 2848
a 0x0ec5640 5220
r 0x0ec5640 5219 0x0ec5640
a 0x0eb56a0 152
a 0x0be0990 8
a 0x0e78d90 48
a 0x0c54e60 160
a 0x0bea310 8
a 0x0ebd0a0 1729
a 0x0e73d50 32
a 0x0ae1ec0 8
r 0x0be0990 16 0x0be0990
a 0x0e81000 48
f 0x0ae1ec0
a 0x0ec6ab0 1739
a 0x0ae1ec0 8
f 0x0ae1ec0
a 0x0ae1ec0 8
f 0x0ae1ec0
a 0x0ae1ec0 8
f 0x0ae1ec0
a 0x0ae1ec0 8
f 0x0ae1ec0
a 0x0ae1ec0 8
f 0x0ae1ec0
r 0x0be0990 32 0x0e76060
a 0x0e740d0 48
a 0x0e73c20 48
a 0x0e73f00 50
a 0x0eb9dd0 66
r 0x0e73d50 64 0x0e73770
a 0x0e742e0 66
f 0x0e742e0
a 0x0be0990 8
a 0x0e742e0 66
f 0x0e742e0
r 0x0e76060 64 0x0eaf320
a 0x0e7ef90 48
a 0x0eb54e0 48
a 0x0eb2540 48
a 0x0e6fe40 48
r 0x0e73770 128 0x0e791c0
a 0x0e75d60 48
a 0x0ae1ec0 8
f 0x0ae1ec0
a 0x0e742e0 62
a 0x0ae1ec0 8
f 0x0ae1ec0
a 0x0ae1ec0 8
f 0x0ae1ec0
a 0x0ae1ec0 8
f 0x0ae1ec0
a 0x0ae1ec0 8
a 0x0eb9990 45
a 0x0aad540 8
r 0x0eaf320 128 0x0eb8630
a 0x0e57bc0 48
a 0x0e78450 48
a 0x0e7e990 48
a 0x0eb3f80 48
a 0x0e77b60 48
a 0x0eb2e00 48
a 0x0e792d0 48
a 0x0e76350 48
f 0x0aad540
a 0x0eaf320 59
a 0x0aad540 8
f 0x0aad540
a 0x0aad540 8
f 0x0aad540
a 0x0aad540 8
f 0x0aad540
a 0x0eb9a70 43
a 0x0aad540 8
r 0x0e791c0 192 0x0e789c0
f 0x0aad540
a 0x0eb9ec0 57
a 0x0aad540 8
f 0x0aad540
a 0x0aad540 8
f 0x0aad540
a 0x0aad540 8
f 0x0aad540
r 0x0ae1ec0 16 0x0ae1ec0
a 0x0eb9f10 50
a 0x0aad540 8
f 0x0aad540
a 0x0eb49f0 64
a 0x0aad540 8
f 0x0aad540
a 0x0aad540 8
f 0x0aad540
a 0x0aad540 8
f 0x0aad540
r 0x0ae1ec0 32 0x0e76060
a 0x0eb2640 49
a 0x0ae1ec0 8
f 0x0ae1ec0
a 0x0eb9140 63
a 0x0ae1ec0 8
f 0x0ae1ec0
a 0x0ae1ec0 8
f 0x0ae1ec0
a 0x0ae1ec0 8
f 0x0ae1ec0
a 0x0eb5c50 49
r 0x0e789c0 256 0x0e76b20
a 0x0ae1ec0 8
r 0x0eb8630 256 0x0e79dc0
a 0x0e75390 48
a 0x0e76450 48
a 0x0e79460 48
a 0x0e78f40 48
a 0x0eb4e40 48
a 0x0eafe80 48
a 0x0e6f620 48
a 0x0eaafd0 48
a 0x0ebb200 48
a 0x0e79110 48
a 0x0eb46b0 48
a 0x0eb23c0 48
a 0x0eb4a80 48
a 0x0eb2050 48
a 0x0eb44e0 48
a 0x0eaaef0 48
f 0x0ae1ec0
a 0x0e76530 63
a 0x0ae1ec0 8
f 0x0ae1ec0
a 0x0ae1ec0 8
f 0x0ae1ec0
a 0x0ae1ec0 8
f 0x0ae1ec0
r 0x0e76060 64 0x0e73770
a 0x0eb7cd0 51
a 0x0ae1ec0 8
f 0x0ae1ec0
a 0x0eb2b20 65
a 0x0ae1ec0 8
f 0x0ae1ec0
a 0x0ae1ec0 8
f 0x0ae1ec0
a 0x0ae1ec0 8
f 0x0ae1ec0
a 0x0eb8ae0 49
a 0x0ae1ec0 8
f 0x0ae1ec0
a 0x0eb6ee0 63
r 0x0e76b20 320 0x0e7ab70
a 0x0ae1ec0 8
f 0x0ae1ec0
a 0x0ae1ec0 8
f 0x0ae1ec0
a 0x0ae1ec0 8
f 0x0ae1ec0
a 0x0e73640 49
a 0x0ae1ec0 8
f 0x0ae1ec0
a 0x0eb99d0 63
a 0x0ae1ec0 8
f 0x0ae1ec0
a 0x0ae1ec0 8
f 0x0ae1ec0
a 0x0ae1ec0 8
f 0x0ae1ec0
a 0x0eb9a20 46
a 0x0ae1ec0 8
f 0x0ae1ec0
a 0x0eb9e20 60
a 0x0ae1ec0 8
f 0x0ae1ec0
a 0x0ae1ec0 8
f 0x0ae1ec0
a 0x0ae1ec0 8
f 0x0ae1ec0
r 0x0e73770 128 0x0eba450
f 0x0eba450
r 0x0e7ab70 416 0x0eb6d00
f 0x0be0990
a 0x0be0990 8
r 0x0be0990 16 0x0be0990
r 0x0be0990 32 0x0e76060
r 0x0e76060 64 0x0eb9e70
r 0x0eb9e70 128 0x0eba450
f 0x0eba450
a 0x0be0990 8
r 0x0be0990 16 0x0be0990
r 0x0be0990 32 0x0e76060
r 0x0e76060 64 0x0eba450
r 0x0eba450 128 0x0eba450
f 0x0eba450
a 0x0be0990 8
f 0x0be0990
a 0x0be0990 8
f 0x0be0990
a 0x0be0990 8
f 0x0be0990
a 0x0be0990 8
f 0x0be0990
r 0x0bea310 16 0x0bea310
a 0x0e735c0 40
a 0x0eba450 56
f 0x0eba450
a 0x0ec7190 8224
a 0x0eba450 56
f 0x0eba450
a 0x0be0990 8
a 0x0eba450 56
f 0x0eba450
a 0x0eba450 52
a 0x0ae1ec0 8
f 0x0ae1ec0
a 0x0eb9e70 66
a 0x0ae1ec0 8
f 0x0ae1ec0
a 0x0ae1ec0 8
f 0x0ae1ec0
a 0x0ae1ec0 8
f 0x0ae1ec0
a 0x0ae1ec0 8
f 0x0ae1ec0
r 0x0e79dc0 512 0x0eb8bd0
a 0x0eba490 48
a 0x0eb8de0 48
a 0x0eb8e20 48
a 0x0e750e0 48
a 0x0e75120 48
a 0x0e75160 48
a 0x0eb9f50 48
a 0x0eb9f90 48
a 0x0eb9fd0 48
a 0x0e76b20 48
a 0x0e76b60 48
a 0x0e76ba0 48
a 0x0e76be0 48
a 0x0e79dc0 48
a 0x0e79e00 48
a 0x0e79e40 48
a 0x0e79e80 48
a 0x0e5e3c0 48
a 0x0e5e400 48
a 0x0e5e440 48
a 0x0e5e480 48
a 0x0e5e4c0 48
a 0x0e7ab70 48
a 0x0e7abb0 48
a 0x0e7abf0 48
a 0x0e7ac30 48
a 0x0e7ac70 48
a 0x0eb8710 48
a 0x0eb8750 48
a 0x0eb8790 48
a 0x0eb87d0 48
a 0x0eb8810 48
f 0x0be0990
a 0x0be0990 8
f 0x0be0990
a 0x0be0990 8
f 0x0be0990
a 0x0eb8850 50
a 0x0e73770 66
f 0x0e73770
r 0x0eb6d00 512 0x0eb9ab0
a 0x0e73770 66
f 0x0e73770
a 0x0be0990 8
f 0x0be0990
a 0x0be0990 8
f 0x0be0990
a 0x0be0990 8
f 0x0be0990
a 0x0be0990 8
f 0x0be0990
r 0x0bea310 32 0x0e7f7d0
a 0x0eb9cc0 42
a 0x0e73770 58
a 0x0eb9d00 58
f 0x0eb9d00
a 0x0bea310 8
a 0x0eb9d00 58
f 0x0eb9d00
a 0x09a8710 39
a 0x0eb9d50 48
f 0x0bea310
r 0x0eb9ab0 608 0x0eb6f30
a 0x0bea310 8
f 0x0bea310
a 0x0bea310 8
f 0x0bea310
a 0x0bea310 8
f 0x0bea310
a 0x0bea310 8
f 0x0bea310
a 0x0eb9d90 53
a 0x0eb9d00 69
a 0x0eb71a0 69
f 0x0eb71a0
a 0x0bea310 8
a 0x0eb71a0 69
f 0x0eb71a0
a 0x0eb71a0 68
f 0x0bea310
a 0x0bea310 8
f 0x0bea310
a 0x0bea310 8
f 0x0bea310
a 0x0bea310 8
f 0x0bea310
a 0x0bea310 8
f 0x0bea310
r 0x0e7f7d0 64 0x0eb71f0
a 0x0eb7240 51
a 0x0eb7280 67
r 0x0eb6f30 736 0x0eba5f0
a 0x0eba8e0 67
f 0x0eba8e0
a 0x0bea310 8
a 0x0eba8e0 67
f 0x0eba8e0
a 0x0e7f7d0 40
a 0x0e78920 32
a 0x0eba930 43
f 0x0bea310
a 0x0e75030 32
a 0x0e73ed0 32
a 0x0bea310 8
f 0x0bea310
a 0x0bea310 8
f 0x0bea310
a 0x0bea310 8
f 0x0bea310
a 0x0bea310 8
f 0x0bea310
a 0x0eba8e0 58
a 0x0eb9190 74
a 0x0e74150 74
f 0x0e74150
a 0x0bea310 8
a 0x0e74150 74
f 0x0e74150
a 0x0eae260 40
a 0x0e7b7e0 32
a 0x0eba970 70
r 0x0eba5f0 864 0x0ebd770
f 0x0bea310
a 0x0eab3b0 32
a 0x0e78140 32
a 0x0bea310 8
f 0x0bea310
a 0x0bea310 8
f 0x0bea310
a 0x0bea310 8
f 0x0bea310
a 0x0bea310 8
f 0x0bea310
a 0x0ebdae0 57
a 0x0e74150 73
a 0x0eb8e60 73
f 0x0eb8e60
a 0x0bea310 8
a 0x0eb8e60 73
f 0x0eb8e60
a 0x0eb46f0 40
a 0x0e79150 32
a 0x0eba9c0 49
f 0x0bea310
a 0x0ebb240 32
a 0x0ec05e0 32
a 0x0bea310 8
f 0x0bea310
a 0x0bea310 8
f 0x0bea310
a 0x0bea310 8
f 0x0bea310
a 0x0bea310 8
f 0x0bea310
a 0x0ebdb30 57
a 0x0eb8e60 73
a 0x0eb8a20 73
f 0x0eb8a20
r 0x0ebd770 1024 0x0eb0b20
a 0x0bea310 8
a 0x0eb8a20 73
f 0x0eb8a20
a 0x0eb0f30 41
a 0x0ebc4f0 32
a 0x0eb0f70 49
a 0x0ec91c0 8224
f 0x0bea310
a 0x0e73fd0 32
a 0x0eb6650 32
a 0x0bea310 8
f 0x0bea310
a 0x0bea310 8
f 0x0bea310
a 0x0bea310 8
f 0x0bea310
a 0x0bea310 8
f 0x0bea310
r 0x0eb71f0 128 0x0eb0fb0
a 0x0eb71f0 59
a 0x0eb8a20 75
a 0x0eb8a80 75
f 0x0eb8a80
a 0x0bea310 8
a 0x0eb8a80 75
f 0x0eb8a80
a 0x0eb1040 41
a 0x0eb2400 32
a 0x0eb8890 58
f 0x0bea310
a 0x0e76060 32
a 0x0e73680 32
a 0x0bea310 8
f 0x0bea310
a 0x0bea310 8
f 0x0bea310
a 0x0bea310 8
f 0x0bea310
a 0x0bea310 8
f 0x0bea310
a 0x0eb88e0 56
a 0x0eb8920 72
r 0x0eb8bd0 1024 0x0eb9330
a 0x0eb8970 48
a 0x0eb89b0 48
a 0x0eb6d00 48
a 0x0eb6d40 48
a 0x0eb6d80 48
a 0x0eb6dc0 48
a 0x0eb6e00 48
a 0x0eb6e40 48
a 0x0eb6e80 48
a 0x0eb9ab0 48
a 0x0eb9af0 48
a 0x0eb9b30 48
a 0x0eb9b70 48
a 0x0eb9bb0 48
a 0x0eb9bf0 48
a 0x0eb9c30 48
a 0x0eb9c70 48
a 0x0eb8bd0 48
a 0x0eb8c10 48
a 0x0eb8c50 48
a 0x0eb8c90 48
a 0x0eb8cd0 48
a 0x0eb8d10 48
a 0x0eb8d50 48
a 0x0eb8d90 48
a 0x0eb9740 48
a 0x0eb9780 48
a 0x0eb97c0 48
a 0x0eb9800 48
a 0x0eb9840 48
a 0x0eb9880 48
a 0x0eb98c0 48
a 0x0eb9900 48
a 0x0eb9940 48
a 0x0eb6f30 48
a 0x0eb6f70 48
a 0x0eb6fb0 48
a 0x0eb6ff0 48
a 0x0eb7030 48
a 0x0eb7070 48
a 0x0eb70b0 48
a 0x0eb70f0 48
a 0x0eb7130 48
a 0x0eba5f0 48
a 0x0eba630 48
a 0x0eba670 48
a 0x0eba6b0 48
a 0x0eba6f0 48
a 0x0eba730 48
a 0x0eba770 48
a 0x0eba7b0 48
a 0x0eba7f0 48
a 0x0eba830 48
a 0x0eba870 48
a 0x0ebd770 48
a 0x0ebd7b0 48
a 0x0ebd7f0 48
a 0x0ebd830 48
a 0x0ebd870 48
a 0x0ebd8b0 48
a 0x0ebd8f0 48
a 0x0ebd930 48
a 0x0ebd970 48
a 0x0ebd9b0 48
a 0x0ebd9f0 72
f 0x0ebd9f0
r 0x0eb0b20 1184 0x0eb7f20
a 0x0bea310 8
a 0x0ebd9f0 72
f 0x0ebd9f0
a 0x0ebda40 41
a 0x0eb8b20 32
f 0x0bea310
a 0x0eaaf30 32
a 0x0eb4520 32
a 0x0bea310 8
f 0x0bea310
a 0x0bea310 8
f 0x0bea310
a 0x0bea310 8
f 0x0bea310
a 0x0bea310 8
f 0x0bea310
a 0x0ebd9f0 57
a 0x0eb8a80 73
a 0x0eb9260 73
f 0x0eb9260
a 0x0bea310 8
a 0x0eb9260 73
f 0x0eb9260
a 0x0ebda80 41
a 0x0eb2090 32
a 0x0eb9260 83
f 0x0bea310
a 0x0eb4ac0 32
a 0x0e73d50 32
a 0x0bea310 8
f 0x0bea310
a 0x0bea310 8
f 0x0bea310
a 0x0bea310 8
f 0x0bea310
a 0x0bea310 8
f 0x0bea310
a 0x0eb83d0 54
a 0x0eb8410 70
a 0x0eb8460 70
f 0x0eb8460
r 0x0eb7f20 1376 0x0ecb1f0
a 0x0bea310 8
a 0x0eb8460 70
f 0x0eb8460
a 0x0eb84b0 42
a 0x0eba8b0 32
a 0x0eb8460 72
f 0x0bea310
a 0x0eb7170 32
a 0x0eb89f0 32
a 0x0bea310 8
f 0x0bea310
a 0x0bea310 8
f 0x0bea310
a 0x0bea310 8
f 0x0bea310
a 0x0bea310 8
f 0x0bea310
a 0x0ebdb80 38
a 0x0bea310 8
f 0x0bea310
a 0x0eb84f0 41
a 0x0eb8530 57
a 0x0bea310 8
a 0x0eba010 36
a 0x0be0990 8
f 0x0be0990
a 0x0eb8580 41
a 0x0eb0b20 57
f 0x0eb0b20
a 0x0be0990 8
a 0x0eb0b70 37
a 0x0eb0ba0 53
f 0x0eb0ba0
a 0x0eb0ba0 48
a 0x0eb0b20 64
a 0x0eb0be0 49
r 0x0be0990 16 0x0be0990
a 0x0eb0c20 65
r 0x0ecb1f0 1600 0x0ecb1f0
a 0x0eb0c70 46
r 0x0be0990 32 0x0eb0cb0
a 0x0eb0ce0 62
a 0x0eb0d30 62
f 0x0eb0d30
f 0x0eb0cb0
a 0x0be0990 8
a 0x0eb0d80 53
f 0x0eb0d80
a 0x0eb0d30 64
f 0x0eb0d30
r 0x0be0990 16 0x0be0990
a 0x0eb0d30 65
f 0x0eb0d30
r 0x0be0990 32 0x0eb0dc0
a 0x0eb0d30 62
f 0x0eb0d30
a 0x0eb0d30 62
f 0x0eb0d30
f 0x0eb0dc0
a 0x0be0990 8
a 0x0eb0d80 53
f 0x0eb0d80
a 0x0eb0d30 64
f 0x0eb0d30
r 0x0be0990 16 0x0be0990
a 0x0eb0d30 65
f 0x0eb0d30
r 0x0be0990 32 0x0eb0df0
a 0x0eb0d30 62
f 0x0eb0d30
a 0x0eb0d30 62
f 0x0eb0d30
f 0x0eb0df0
a 0x0be0990 8
f 0x0be0990
a 0x0be0990 8
a 0x0eb0d80 53
f 0x0eb0d80
a 0x0eb0d30 64
f 0x0eb0d30
r 0x0be0990 16 0x0be0990
a 0x0eb0d30 65
f 0x0eb0d30
r 0x0be0990 32 0x0eb0e20
a 0x0eb0d30 62
f 0x0eb0d30
a 0x0eb0d30 62
f 0x0eb0d30
f 0x0eb0e20
a 0x0be0990 8
f 0x0be0990
a 0x0be0990 8
a 0x0eb0d80 53
f 0x0eb0d80
a 0x0eb0d30 64
f 0x0eb0d30
r 0x0be0990 16 0x0be0990
a 0x0eb0d30 65
f 0x0eb0d30
r 0x0be0990 32 0x0eb0e50
a 0x0eb0d30 62
f 0x0eb0d30
a 0x0eb0d30 62
f 0x0eb0d30
f 0x0eb0e50
a 0x0be0990 8
f 0x0be0990
r 0x0ecb1f0 1856 0x0ecb1f0
a 0x0be0990 8
a 0x0eb0e50 37
a 0x0eb0d80 53
f 0x0eb0d80
a 0x0eb0d80 53
f 0x0eb0d80
a 0x0eb0d80 41
a 0x0eb0d30 57
a 0x0ecb940 8224
a 0x0eb0e80 53
f 0x0eb0e80
a 0x0eb0ec0 57
f 0x0eb0ec0
a 0x0ae1ec0 8
a 0x0eb0ec0 57
f 0x0eb0ec0
a 0x0eb0e80 48
a 0x0eb0ec0 64
f 0x0eb0ec0
a 0x0eb0ec0 64
f 0x0eb0ec0
f 0x0ae1ec0
a 0x0eb0ec0 64
f 0x0eb0ec0
a 0x0eb0ec0 64
f 0x0eb0ec0
a 0x0ae1ec0 8
f 0x0ae1ec0
a 0x0ae1ec0 8
f 0x0ae1ec0
a 0x0ae1ec0 8
f 0x0ae1ec0
a 0x0ae1ec0 8
f 0x0ae1ec0
a 0x0eb0e20 37
a 0x0eb7f20 53
f 0x0eb7f20
a 0x0eb7f20 53
f 0x0eb7f20
a 0x0eb7f20 42
a 0x0eb0ec0 58
a 0x0eb7f60 53
f 0x0eb7f60
a 0x0eb7fa0 58
f 0x0eb7fa0
a 0x0ae1ec0 8
a 0x0eb7fa0 58
f 0x0eb7fa0
a 0x0eb7f60 49
a 0x0eb7fa0 65
f 0x0eb7fa0
a 0x0eb7fa0 65
f 0x0eb7fa0
f 0x0ae1ec0
a 0x0eb7fa0 65
f 0x0eb7fa0
a 0x0eb7fa0 65
f 0x0eb7fa0
r 0x0ecb1f0 2144 0x0ecd970
a 0x0ae1ec0 8
f 0x0ae1ec0
a 0x0ae1ec0 8
f 0x0ae1ec0
a 0x0ae1ec0 8
f 0x0ae1ec0
a 0x0ae1ec0 8
f 0x0ae1ec0
r 0x0be0990 16 0x0be0990
a 0x0eb0df0 37
a 0x0eb7ff0 53
f 0x0eb7ff0
a 0x0eb7ff0 53
f 0x0eb7ff0
a 0x0eb7ff0 46
a 0x0eb7fa0 62
f 0x0eb7fa0
a 0x0eb8030 53
f 0x0eb8030
a 0x0eb7fa0 62
f 0x0eb7fa0
a 0x0ae1ec0 8
a 0x0eb7fa0 62
f 0x0eb7fa0
a 0x0eb8030 46
a 0x0eb7fa0 62
f 0x0eb7fa0
a 0x0eb7fa0 62
f 0x0eb7fa0
f 0x0ae1ec0
a 0x0eb7fa0 62
f 0x0eb7fa0
a 0x0eb7fa0 62
f 0x0eb7fa0
a 0x0ae1ec0 8
f 0x0ae1ec0
a 0x0ae1ec0 8
f 0x0ae1ec0
a 0x0ae1ec0 8
f 0x0ae1ec0
a 0x0ae1ec0 8
f 0x0ae1ec0
r 0x0be0990 32 0x0eb8070
a 0x0be0990 8
f 0x0be0990
f 0x0eb8070
a 0x0eb8070 36
a 0x0be0990 8
f 0x0be0990
a 0x0eb80a0 51
a 0x0eb7fa0 67
a 0x0be0990 8
a 0x0eb0dc0 37
a 0x0eb80e0 53
f 0x0eb80e0
a 0x0eb80e0 53
f 0x0eb80e0
f 0x0be0990
a 0x0be0990 8
a 0x0eb80e0 53
f 0x0eb80e0
a 0x0eb80e0 53
f 0x0eb80e0
f 0x0be0990
a 0x0be0990 8
a 0x0eb80e0 53
f 0x0eb80e0
a 0x0eb80e0 53
f 0x0eb80e0
f 0x0be0990
a 0x0be0990 8
f 0x0be0990
a 0x0be0990 8
a 0x0eb80e0 53
f 0x0eb80e0
a 0x0eb80e0 53
f 0x0eb80e0
f 0x0be0990
a 0x0be0990 8
f 0x0be0990
a 0x0be0990 8
a 0x0eb80e0 53
f 0x0eb80e0
a 0x0eb80e0 53
f 0x0eb80e0
f 0x0be0990
a 0x0be0990 8
f 0x0be0990
r 0x0ecd970 2464 0x0ecd970
a 0x0be0990 8
a 0x0e71fd0 172
a 0x0ae1ec0 8
f 0x0ae1ec0
a 0x0e78fd0 182
a 0x0ae1ec0 8
f 0x0ae1ec0
a 0x0ae1ec0 8
f 0x0ae1ec0
a 0x0ae1ec0 8
f 0x0ae1ec0
a 0x0ae1ec0 8
f 0x0ae1ec0
a 0x0ae1ec0 8
f 0x0ae1ec0
a 0x0eb0cb0 39
a 0x0ae1ec0 8
f 0x0ae1ec0
a 0x0eb8120 37
a 0x0eb80e0 53
f 0x0eb80e0
a 0x0eb80e0 41
a 0x0eb8150 57
f 0x0eb8150
a 0x0eb81a0 53
f 0x0eb81a0
a 0x0ae1ec0 8
f 0x0ae1ec0
a 0x0ae1ec0 8
f 0x0ae1ec0
a 0x0ae1ec0 8
f 0x0ae1ec0
a 0x0ae1ec0 8
f 0x0ae1ec0
a 0x0ece320 8224
r 0x0be0990 16 0x0be0990
r 0x0eb9330 2048 0x0ed0350
a 0x0eb81e0 48
a 0x0eb8220 48
a 0x0eb8260 48
a 0x0eb82a0 48
a 0x0eb82e0 48
a 0x0eb8320 48
a 0x0eb8360 48
a 0x0eb9330 48
a 0x0eb9370 48
a 0x0eb93b0 48
a 0x0eb93f0 48
a 0x0eb9430 48
a 0x0eb9470 48
a 0x0eb94b0 48
a 0x0eb94f0 48
a 0x0eb9530 48
a 0x0eb9570 48
a 0x0eb95b0 48
a 0x0eb95f0 48
a 0x0eb9630 48
a 0x0eb9670 48
a 0x0eb96b0 48
a 0x0eb96f0 48
a 0x0ecb1f0 48
a 0x0ecb230 48
a 0x0ecb270 48
a 0x0ecb2b0 48
a 0x0ecb2f0 48
a 0x0ecb330 48
a 0x0ecb370 48
a 0x0ecb3b0 48
a 0x0ecb3f0 48
a 0x0ecb430 48
a 0x0ecb470 48
a 0x0ecb4b0 48
a 0x0ecb4f0 48
a 0x0ecb530 48
a 0x0ecb570 48
a 0x0ecb5b0 48
a 0x0ecb5f0 48
a 0x0ecb630 48
a 0x0ecb670 48
a 0x0ecb6b0 48
a 0x0ecb6f0 48
a 0x0ecb730 48
a 0x0ecb770 48
a 0x0ecb7b0 48
a 0x0ecb7f0 48
a 0x0ecb830 48
a 0x0ecb870 48
a 0x0ecb8b0 48
a 0x0ecb8f0 48
a 0x0ed0b60 48
a 0x0ed0ba0 48
a 0x0ed0be0 48
a 0x0ed0c20 48
a 0x0ed0c60 48
a 0x0ed0ca0 48
a 0x0ed0ce0 48
a 0x0ed0d20 48
a 0x0ed0d60 48
a 0x0ed0da0 48
a 0x0ed0de0 48
a 0x0ed0e20 48
a 0x0ed0e60 48
a 0x0ed0ea0 48
a 0x0ed0ee0 48
a 0x0ed0f20 48
a 0x0ed0f60 48
a 0x0ed0fa0 48
a 0x0ed0fe0 48
a 0x0ed1020 48
a 0x0ed1060 48
a 0x0ed10a0 48
a 0x0ed10e0 48
a 0x0ed1120 48
a 0x0ed1160 48
a 0x0ed11a0 48
a 0x0ed11e0 48
a 0x0ed1220 48
a 0x0ed1260 48
a 0x0ed12a0 48
a 0x0ed12e0 48
a 0x0ed1320 48
a 0x0ed1360 48
a 0x0ed13a0 48
a 0x0ed13e0 48
a 0x0ed1420 48
a 0x0ed1460 48
a 0x0ed14a0 48
a 0x0ed14e0 48
a 0x0ed1520 48
a 0x0ed1560 48
a 0x0ed15a0 48
a 0x0ed15e0 48
a 0x0ed1620 48
a 0x0ed1660 48
a 0x0ed16a0 48
a 0x0ed16e0 48
a 0x0ed1720 48
a 0x0ed1760 48
a 0x0ed17a0 48
a 0x0ed17e0 48
a 0x0ed1820 48
a 0x0ed1860 48
a 0x0ed18a0 48
a 0x0ed18e0 48
a 0x0ed1920 48
a 0x0ed1960 48
a 0x0ed19a0 48
a 0x0ed19e0 48
a 0x0ed1a20 48
a 0x0ed1a60 48
a 0x0ed1aa0 48
a 0x0ed1ae0 48
a 0x0ed1b20 48
a 0x0ed1b60 48
a 0x0ed1ba0 48
a 0x0ed1be0 48
a 0x0ed1c20 48
a 0x0ed1c60 48
a 0x0ed1ca0 48
a 0x0ed1ce0 48
a 0x0ed1d20 48
a 0x0ed1d60 48
a 0x0ed1da0 48
a 0x0ed1de0 48
a 0x0ed1e20 48
a 0x0ae1ec0 8
f 0x0ae1ec0
f 0x0be0990
r 0x0bea310 16 0x0bea310
a 0x0eb83a0 36
a 0x0be0990 8
f 0x0be0990
a 0x0eb81a0 52
a 0x0eb8150 68
a 0x0be0990 8
a 0x0ed1e60 37
a 0x0ed1e90 53
f 0x0ed1e90
a 0x0ed1e90 53
f 0x0ed1e90
f 0x0be0990
a 0x0be0990 8
a 0x0ed1e90 53
f 0x0ed1e90
a 0x0ed1e90 53
f 0x0ed1e90
f 0x0be0990
a 0x0be0990 8
a 0x0ed1e90 53
f 0x0ed1e90
a 0x0ed1e90 53
f 0x0ed1e90
f 0x0be0990
a 0x0be0990 8
f 0x0be0990
a 0x0be0990 8
a 0x0ed1e90 53
f 0x0ed1e90
a 0x0ed1e90 53
f 0x0ed1e90
f 0x0be0990
a 0x0be0990 8
f 0x0be0990
a 0x0be0990 8
a 0x0ed1e90 53
f 0x0ed1e90
a 0x0ed1e90 53
f 0x0ed1e90
f 0x0be0990
a 0x0be0990 8
f 0x0be0990
a 0x0be0990 8
a 0x0e75e90 259
a 0x0ae1ec0 8
f 0x0ae1ec0
a 0x0e9c540 269
a 0x0ae1ec0 8
f 0x0ae1ec0
a 0x0ae1ec0 8
f 0x0ae1ec0
a 0x0ae1ec0 8
f 0x0ae1ec0
a 0x0ae1ec0 8
f 0x0ae1ec0
a 0x0ae1ec0 8
f 0x0ae1ec0
a 0x0ed1ed0 39
a 0x0ae1ec0 8
f 0x0ae1ec0
a 0x0ed1f00 37
a 0x0ed1e90 53
f 0x0ed1e90
a 0x0ed1e90 42
a 0x0ed1f30 58
f 0x0ed1f30
r 0x0ecd970 2816 0x0ed1f80
a 0x0ecd970 53
f 0x0ecd970
a 0x0ae1ec0 8
f 0x0ae1ec0
a 0x0ae1ec0 8
f 0x0ae1ec0
a 0x0ae1ec0 8
f 0x0ae1ec0
a 0x0ae1ec0 8
f 0x0ae1ec0
r 0x0be0990 16 0x0be0990
a 0x0ae1ec0 8
f 0x0ae1ec0
f 0x0be0990
r 0x0bea310 32 0x0ecd9b0
a 0x0ecd9e0 36
a 0x0bea310 8
f 0x0bea310
a 0x0ecd970 41
a 0x0ed1f30 57
f 0x0ed1f30
a 0x0bea310 8
a 0x0ecda10 37
a 0x0ecda40 53
f 0x0ecda40
a 0x0ecda40 53
f 0x0ecda40
f 0x0bea310
a 0x0bea310 8
a 0x0ecda40 53
f 0x0ecda40
a 0x0ecda40 53
f 0x0ecda40
f 0x0bea310
a 0x0bea310 8
a 0x0ecda40 53
f 0x0ecda40
a 0x0ecda40 53
f 0x0ecda40
f 0x0bea310
a 0x0bea310 8
f 0x0bea310
a 0x0bea310 8
a 0x0ecda40 53
f 0x0ecda40
a 0x0ecda40 53
f 0x0ecda40
f 0x0bea310
a 0x0bea310 8
f 0x0bea310
a 0x0bea310 8
a 0x0ecda40 53
f 0x0ecda40
a 0x0ecda40 53
f 0x0ecda40
f 0x0bea310
a 0x0bea310 8
f 0x0bea310
a 0x0bea310 8
a 0x0ecda80 39
a 0x0be0990 8
f 0x0be0990
a 0x0ecda40 43
a 0x0be0990 8
f 0x0be0990
a 0x0ed1f30 57
a 0x0ecdab0 37
a 0x0ecdae0 53
f 0x0ecdae0
a 0x0ecdb20 37
a 0x0ecdae0 53
f 0x0ecdae0
a 0x0ecdae0 53
f 0x0ecdae0
a 0x0ecdae0 41
a 0x0ecdb50 57
f 0x0ecdb50
a 0x0ecdba0 53
f 0x0ecdba0
a 0x0be0990 8
f 0x0be0990
a 0x0be0990 8
f 0x0be0990
a 0x0be0990 8
f 0x0be0990
a 0x0ed2a90 8224
a 0x0ecdbe0 37
a 0x0ecdba0 53
f 0x0ecdba0
a 0x0ecdba0 53
f 0x0ecdba0
a 0x0ecdba0 42
a 0x0ecdb50 58
f 0x0ecdb50
r 0x0ed1f80 3200 0x0ed4ac0
a 0x0ecdc10 53
f 0x0ecdc10
a 0x0be0990 8
f 0x0be0990
a 0x0be0990 8
f 0x0be0990
a 0x0be0990 8
f 0x0be0990
a 0x0be0990 8
a 0x0ecdc50 37
a 0x0ecdc10 53
f 0x0ecdc10
a 0x0ecdc10 53
f 0x0ecdc10
a 0x0ecdc10 46
a 0x0ecdb50 62
f 0x0ecdb50
a 0x0ecdc80 53
f 0x0ecdc80
a 0x0ae1ec0 8
f 0x0ae1ec0
a 0x0ae1ec0 8
f 0x0ae1ec0
a 0x0ae1ec0 8
f 0x0ae1ec0
f 0x0be0990
a 0x0ecdc80 53
f 0x0ecdc80
a 0x0ecdc80 53
f 0x0ecdc80
a 0x0be0990 8
a 0x0ecdc80 53
f 0x0ecdc80
f 0x0be0990
a 0x0be0990 8
f 0x0be0990
a 0x0be0990 8
f 0x0be0990
a 0x0be0990 8
f 0x0be0990
a 0x0be0990 8
f 0x0be0990
a 0x0be0990 8
f 0x0be0990
a 0x0ecdc80 53
f 0x0ecdc80
a 0x0be0990 8
f 0x0be0990
a 0x0be0990 8
f 0x0be0990
a 0x0be0990 8
f 0x0be0990
a 0x0be0990 8
f 0x0be0990
a 0x0be0990 8
f 0x0be0990
f 0x0bea310
a 0x0bea310 8
f 0x0bea310
f 0x0ecd9b0
a 0x0ecdc80 46
a 0x0ecdb50 62
a 0x0ecdcc0 62
f 0x0ecdcc0
a 0x0bea310 8
a 0x0ecdcc0 62
f 0x0ecdcc0
a 0x0ecdd10 41
a 0x0ecdcc0 57
f 0x0ecdcc0
a 0x0be0990 8
f 0x0be0990
a 0x0be0990 8
f 0x0be0990
a 0x0be0990 8
f 0x0be0990
a 0x0be0990 8
f 0x0be0990
a 0x0be0990 8
f 0x0be0990
a 0x0be0990 8
f 0x0be0990
a 0x0be0990 8
a 0x0ae1ec0 8
f 0x0ae1ec0
a 0x0ae1ec0 8
f 0x0ae1ec0
a 0x0ae1ec0 8
f 0x0ae1ec0
a 0x0ecd9b0 39
a 0x0ae1ec0 8
f 0x0ae1ec0
a 0x0ecdd50 53
a 0x0ae1ec0 8
f 0x0ae1ec0
a 0x0ae1ec0 8
f 0x0ae1ec0
a 0x0ae1ec0 8
f 0x0ae1ec0
r 0x0be0990 16 0x0be0990
a 0x0ae1ec0 8
f 0x0ae1ec0
a 0x0ae1ec0 8
f 0x0ae1ec0
a 0x0ae1ec0 8
f 0x0ae1ec0
r 0x0be0990 32 0x0ecdd90
f 0x0ecdd90
a 0x0be0990 8
r 0x0be0990 16 0x0be0990
r 0x0be0990 32 0x0ecddc0
f 0x0ecddc0
a 0x0be0990 8
f 0x0be0990
a 0x0be0990 8
f 0x0be0990
a 0x0be0990 8
f 0x0be0990
a 0x0be0990 8
f 0x0be0990
a 0x0be0990 8
r 0x0ed4ac0 3648 0x0ed4ac0
a 0x0ed5910 8224
a 0x0ae1ec0 8
f 0x0ae1ec0
a 0x0ae1ec0 8
f 0x0ae1ec0
a 0x0ae1ec0 8
f 0x0ae1ec0
a 0x0ae1ec0 8
f 0x0ae1ec0
a 0x0ae1ec0 8
f 0x0ae1ec0
a 0x0ae1ec0 8
f 0x0ae1ec0
a 0x0ae1ec0 8
a 0x0aad540 8
f 0x0aad540
a 0x0aad540 8
f 0x0aad540
a 0x0aad540 8
f 0x0aad540
a 0x0ecddc0 40
a 0x0aad540 8
f 0x0aad540
a 0x0ecddf0 54
a 0x0aad540 8
f 0x0aad540
a 0x0aad540 8
f 0x0aad540
a 0x0aad540 8
f 0x0aad540
r 0x0ae1ec0 16 0x0ae1ec0
a 0x0aad540 8
f 0x0aad540
a 0x0aad540 8
f 0x0aad540
a 0x0aad540 8
f 0x0aad540
r 0x0ae1ec0 32 0x0ecde30
f 0x0ecde30
a 0x0ae1ec0 8
r 0x0ae1ec0 16 0x0ae1ec0
r 0x0ae1ec0 32 0x0ecde60
f 0x0ecde60
a 0x0ae1ec0 8
f 0x0ae1ec0
a 0x0ae1ec0 8
f 0x0ae1ec0
a 0x0ae1ec0 8
f 0x0ae1ec0
a 0x0ecde90 42
a 0x0ecdcc0 58
f 0x0ecdcc0
a 0x0ecdcc0 58
f 0x0ecdcc0
a 0x0ecdcc0 58
f 0x0ecdcc0
a 0x0ae1ec0 8
f 0x0ae1ec0
a 0x0ae1ec0 8
f 0x0ae1ec0
a 0x0ae1ec0 8
f 0x0ae1ec0
r 0x0be0990 16 0x0be0990
f 0x0be0990
a 0x0ecdcc0 57
f 0x0ecdcc0
a 0x0ecdcc0 57
f 0x0ecdcc0
f 0x0bea310
a 0x0ecdcc0 57
f 0x0ecdcc0
a 0x0bea310 8
f 0x0bea310
a 0x0ecdcc0 57
f 0x0ecdcc0
a 0x0bea310 8
f 0x0bea310
a 0x0bea310 8
f 0x0bea310
a 0x0bea310 8
f 0x0bea310
a 0x0bea310 8
f 0x0bea310
a 0x0ecded0 43
a 0x0ecdcc0 59
f 0x0ecdcc0
a 0x0ecdcc0 59
f 0x0ecdcc0
a 0x0bea310 8
a 0x0ecdcc0 59
f 0x0ecdcc0
a 0x0ecdf10 41
a 0x0ecdcc0 57
f 0x0ecdcc0
a 0x0be0990 8
f 0x0be0990
a 0x0be0990 8
f 0x0be0990
a 0x0be0990 8
f 0x0be0990
a 0x0be0990 8
f 0x0be0990
a 0x0be0990 8
f 0x0be0990
a 0x0be0990 8
f 0x0be0990
a 0x0be0990 8
a 0x0ae1ec0 8
f 0x0ae1ec0
a 0x0ae1ec0 8
f 0x0ae1ec0
a 0x0ae1ec0 8
f 0x0ae1ec0
a 0x0ecde60 40
a 0x0ae1ec0 8
f 0x0ae1ec0
a 0x0ecdf50 54
a 0x0ae1ec0 8
f 0x0ae1ec0
a 0x0ae1ec0 8
f 0x0ae1ec0
a 0x0ae1ec0 8
f 0x0ae1ec0
r 0x0be0990 16 0x0be0990
r 0x0ed4ac0 4160 0x0ed7940
a 0x0ae1ec0 8
f 0x0ae1ec0
a 0x0ae1ec0 8
f 0x0ae1ec0
a 0x0ae1ec0 8
f 0x0ae1ec0
r 0x0be0990 32 0x0ecdf90
f 0x0ecdf90
a 0x0be0990 8
r 0x0be0990 16 0x0be0990
r 0x0be0990 32 0x0ecdfc0
f 0x0ecdfc0
a 0x0ed8990 8224
a 0x0be0990 8
f 0x0be0990
a 0x0be0990 8
f 0x0be0990
a 0x0be0990 8
f 0x0be0990
a 0x0be0990 8
f 0x0be0990
a 0x0be0990 8
a 0x0ae1ec0 8
f 0x0ae1ec0
a 0x0ae1ec0 8
f 0x0ae1ec0
a 0x0ae1ec0 8
f 0x0ae1ec0
a 0x0ae1ec0 8
f 0x0ae1ec0
a 0x0ae1ec0 8
f 0x0ae1ec0
a 0x0ae1ec0 8
f 0x0ae1ec0
a 0x0ae1ec0 8
a 0x0aad540 8
f 0x0aad540
a 0x0aad540 8
f 0x0aad540
a 0x0aad540 8
f 0x0aad540
a 0x0ecdfc0 40
a 0x0aad540 8
f 0x0aad540
a 0x0ecdff0 54
a 0x0aad540 8
f 0x0aad540
a 0x0aad540 8
f 0x0aad540
a 0x0aad540 8
f 0x0aad540
r 0x0ae1ec0 16 0x0ae1ec0
a 0x0aad540 8
f 0x0aad540
a 0x0aad540 8
f 0x0aad540
a 0x0aad540 8
f 0x0aad540
r 0x0ae1ec0 32 0x0ece030
f 0x0ece030
a 0x0ae1ec0 8
r 0x0ae1ec0 16 0x0ae1ec0
r 0x0ae1ec0 32 0x0ece060
f 0x0ece060
a 0x0ae1ec0 8
f 0x0ae1ec0
a 0x0ae1ec0 8
f 0x0ae1ec0
a 0x0ae1ec0 8
f 0x0ae1ec0
a 0x0ece090 53
a 0x0ecdcc0 69
f 0x0ecdcc0
a 0x0ecdcc0 69
f 0x0ecdcc0
a 0x0ecdcc0 69
f 0x0ecdcc0
a 0x0ae1ec0 8
f 0x0ae1ec0
a 0x0ae1ec0 8
f 0x0ae1ec0
a 0x0ae1ec0 8
f 0x0ae1ec0
r 0x0be0990 16 0x0be0990
f 0x0be0990
a 0x0ecdcc0 57
f 0x0ecdcc0
a 0x0ecdcc0 57
f 0x0ecdcc0
f 0x0bea310
a 0x0ecdcc0 57
f 0x0ecdcc0
a 0x0bea310 8
f 0x0bea310
a 0x0ecdcc0 57
f 0x0ecdcc0
a 0x0bea310 8
f 0x0bea310
a 0x0bea310 8
f 0x0bea310
a 0x0bea310 8
