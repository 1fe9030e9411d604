// Turns a byte that's only known as the program runs into a constant, for the compiler to fold.

// Gives `use` a copy of its code for each byte, and reaches the right one in a single jump.
pub inline fn as_constant(number: u8, use: fn(Int)) {
  match number {
    0 => use(0)
    1 => use(1)
    2 => use(2)
    3 => use(3)
    4 => use(4)
    5 => use(5)
    6 => use(6)
    7 => use(7)
    8 => use(8)
    9 => use(9)
    10 => use(10)
    11 => use(11)
    12 => use(12)
    13 => use(13)
    14 => use(14)
    15 => use(15)
    16 => use(16)
    17 => use(17)
    18 => use(18)
    19 => use(19)
    20 => use(20)
    21 => use(21)
    22 => use(22)
    23 => use(23)
    24 => use(24)
    25 => use(25)
    26 => use(26)
    27 => use(27)
    28 => use(28)
    29 => use(29)
    30 => use(30)
    31 => use(31)
    32 => use(32)
    33 => use(33)
    34 => use(34)
    35 => use(35)
    36 => use(36)
    37 => use(37)
    38 => use(38)
    39 => use(39)
    40 => use(40)
    41 => use(41)
    42 => use(42)
    43 => use(43)
    44 => use(44)
    45 => use(45)
    46 => use(46)
    47 => use(47)
    48 => use(48)
    49 => use(49)
    50 => use(50)
    51 => use(51)
    52 => use(52)
    53 => use(53)
    54 => use(54)
    55 => use(55)
    56 => use(56)
    57 => use(57)
    58 => use(58)
    59 => use(59)
    60 => use(60)
    61 => use(61)
    62 => use(62)
    63 => use(63)
    64 => use(64)
    65 => use(65)
    66 => use(66)
    67 => use(67)
    68 => use(68)
    69 => use(69)
    70 => use(70)
    71 => use(71)
    72 => use(72)
    73 => use(73)
    74 => use(74)
    75 => use(75)
    76 => use(76)
    77 => use(77)
    78 => use(78)
    79 => use(79)
    80 => use(80)
    81 => use(81)
    82 => use(82)
    83 => use(83)
    84 => use(84)
    85 => use(85)
    86 => use(86)
    87 => use(87)
    88 => use(88)
    89 => use(89)
    90 => use(90)
    91 => use(91)
    92 => use(92)
    93 => use(93)
    94 => use(94)
    95 => use(95)
    96 => use(96)
    97 => use(97)
    98 => use(98)
    99 => use(99)
    100 => use(100)
    101 => use(101)
    102 => use(102)
    103 => use(103)
    104 => use(104)
    105 => use(105)
    106 => use(106)
    107 => use(107)
    108 => use(108)
    109 => use(109)
    110 => use(110)
    111 => use(111)
    112 => use(112)
    113 => use(113)
    114 => use(114)
    115 => use(115)
    116 => use(116)
    117 => use(117)
    118 => use(118)
    119 => use(119)
    120 => use(120)
    121 => use(121)
    122 => use(122)
    123 => use(123)
    124 => use(124)
    125 => use(125)
    126 => use(126)
    127 => use(127)
    128 => use(128)
    129 => use(129)
    130 => use(130)
    131 => use(131)
    132 => use(132)
    133 => use(133)
    134 => use(134)
    135 => use(135)
    136 => use(136)
    137 => use(137)
    138 => use(138)
    139 => use(139)
    140 => use(140)
    141 => use(141)
    142 => use(142)
    143 => use(143)
    144 => use(144)
    145 => use(145)
    146 => use(146)
    147 => use(147)
    148 => use(148)
    149 => use(149)
    150 => use(150)
    151 => use(151)
    152 => use(152)
    153 => use(153)
    154 => use(154)
    155 => use(155)
    156 => use(156)
    157 => use(157)
    158 => use(158)
    159 => use(159)
    160 => use(160)
    161 => use(161)
    162 => use(162)
    163 => use(163)
    164 => use(164)
    165 => use(165)
    166 => use(166)
    167 => use(167)
    168 => use(168)
    169 => use(169)
    170 => use(170)
    171 => use(171)
    172 => use(172)
    173 => use(173)
    174 => use(174)
    175 => use(175)
    176 => use(176)
    177 => use(177)
    178 => use(178)
    179 => use(179)
    180 => use(180)
    181 => use(181)
    182 => use(182)
    183 => use(183)
    184 => use(184)
    185 => use(185)
    186 => use(186)
    187 => use(187)
    188 => use(188)
    189 => use(189)
    190 => use(190)
    191 => use(191)
    192 => use(192)
    193 => use(193)
    194 => use(194)
    195 => use(195)
    196 => use(196)
    197 => use(197)
    198 => use(198)
    199 => use(199)
    200 => use(200)
    201 => use(201)
    202 => use(202)
    203 => use(203)
    204 => use(204)
    205 => use(205)
    206 => use(206)
    207 => use(207)
    208 => use(208)
    209 => use(209)
    210 => use(210)
    211 => use(211)
    212 => use(212)
    213 => use(213)
    214 => use(214)
    215 => use(215)
    216 => use(216)
    217 => use(217)
    218 => use(218)
    219 => use(219)
    220 => use(220)
    221 => use(221)
    222 => use(222)
    223 => use(223)
    224 => use(224)
    225 => use(225)
    226 => use(226)
    227 => use(227)
    228 => use(228)
    229 => use(229)
    230 => use(230)
    231 => use(231)
    232 => use(232)
    233 => use(233)
    234 => use(234)
    235 => use(235)
    236 => use(236)
    237 => use(237)
    238 => use(238)
    239 => use(239)
    240 => use(240)
    241 => use(241)
    242 => use(242)
    243 => use(243)
    244 => use(244)
    245 => use(245)
    246 => use(246)
    247 => use(247)
    248 => use(248)
    249 => use(249)
    250 => use(250)
    251 => use(251)
    252 => use(252)
    253 => use(253)
    254 => use(254)
    255 => use(255)
  }
}
