<svg xmlns="http://www.w3.org/2000/svg" viewBox="0 0 900 130">
  <path fill="#1b3541" d="M0 0V78a38 28 0 0 0 63 5a32 24 0 0 0 54 -10a37 27 0 0 0 61 7a62 45 0 0 0 103 0a56 41 0 0 0 94 -9a35 26 0 0 0 58 9a29 22 0 0 0 49 -3a61 44 0 0 0 101 7a28 20 0 0 0 46 3a62 45 0 0 0 103 -14a45 33 0 0 0 75 10a56 41 0 0 0 93 -5V0z"/>
  <path fill="#233f4d" d="M0 0V48a52 38 0 0 0 87 -9a58 42 0 0 0 96 16a31 23 0 0 0 52 -18a68 50 0 0 0 114 1a55 40 0 0 0 92 15a32 23 0 0 0 53 -2a44 32 0 0 0 73 -15a34 25 0 0 0 57 12a59 44 0 0 0 99 -11a46 33 0 0 0 76 0a61 44 0 0 0 101 11V0z"/>
  <path fill="#2d4b5a" d="M0 0V16a46 33 0 0 0 76 5a69 51 0 0 0 115 -14a56 41 0 0 0 93 15a64 47 0 0 0 106 1a72 53 0 0 0 120 -18a28 21 0 0 0 47 13a47 35 0 0 0 79 2a45 33 0 0 0 75 -11a64 47 0 0 0 106 11a50 37 0 0 0 83 -4V0z"/>
</svg>
