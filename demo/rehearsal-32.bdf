STARTFONT 2.3
COMMENT Drawn from DejaVu Sans Condensed Bold. See FONT-LICENSE.txt.
FONT Rehearsal-32
SIZE 32 72 72 2
FONTBOUNDINGBOX 36 38 -2 -8
STARTPROPERTIES 4
FONT_ASCENT 28
FONT_DESCENT 8
CHARSET_REGISTRY "ISO10646"
CHARSET_ENCODING "1"
ENDPROPERTIES
CHARS 103
STARTCHAR U+0020
ENCODING 32
SWIDTH 312 0
DWIDTH 10 0
BBX 0 0 0 0
BITMAP
ENDCHAR
STARTCHAR U+0021
ENCODING 33
SWIDTH 406 0
DWIDTH 13 0
BBX 6 23 4 0
BITMAP
FFC0
FFC0
FFC0
FFC0
FFC0
FFC0
FFC0
FFC0
FFC0
FFC0
BFC0
BF80
BF80
7F80
7F40
2A40
0000
AA80
FFC0
FFC0
FFC0
FFC0
FFC0
ENDCHAR
STARTCHAR U+0022
ENCODING 34
SWIDTH 468 0
DWIDTH 15 0
BBX 11 9 2 14
BITMAP
7F03F4
7F03F4
7F03F4
7F03F4
7F03F4
7F03F4
7F03F4
7F03F4
6A02A4
ENDCHAR
STARTCHAR U+0023
ENCODING 35
SWIDTH 750 0
DWIDTH 24 0
BBX 22 23 1 0
BITMAP
00007E02F800
0000BD02F400
0000FD03F000
0000FC07F000
0001F807E000
0002F80BD000
07FFFFFFFFD0
07FFFFFFFFD0
07FFFFFFFFD0
015BE56F9540
000BD03F4000
000FD03F0000
001FC07E0000
156FD5BE5500
3FFFFFFFFE00
3FFFFFFFFE00
3FFFFFFFFE00
007F01F80000
007E02F40000
00BD03F40000
00FD03F00000
00FC07E00000
01F80BE00000
ENDCHAR
STARTCHAR U+0024
ENCODING 36
SWIDTH 625 0
DWIDTH 20 0
BBX 17 30 2 -6
BITMAP
0003D00000
0003D00000
0003D00000
005BE50000
07FFFFF800
1FFFFFF800
3FFFFFF800
7FD3D1B800
BF83D00400
BF83D00000
BFD3D00000
7FFFE40000
3FFFFF9000
1FFFFFF400
02FFFFFD00
001BFFFE00
0003D7FF00
0003D2FF00
4003D1FF00
B403D2FF00
BFEBEFFE00
BFFFFFFC00
BFFFFFF400
06BFFE4000
0003D00000
0003D00000
0003D00000
0003D00000
0003D00000
0000000000
ENDCHAR
STARTCHAR U+0025
ENCODING 37
SWIDTH 906 0
DWIDTH 29 0
BBX 28 23 0 0
BITMAP
01BF900003F400
07FFF80007E000
1FFBFD000FC000
2FC0FE002F8000
3F80BF003F0000
3F407F00BD0000
3F807F01FC0000
3F80BF02F40000
2FD1FE07E00000
0FFFFC0FC00000
07FFF42F806A40
006A403F07FFE0
000000BD0FFFF8
000001FC2FD2FD
000002F43F80FE
000007E07F40BF
00000FC07F40BF
00002F807F40BF
00003F003F40FE
0000BD003FC1FD
0001FC001FFBFC
0002F4000BFFF4
0007E00001BF80
ENDCHAR
STARTCHAR U+0026
ENCODING 38
SWIDTH 781 0
DWIDTH 25 0
BBX 23 23 1 0
BITMAP
0002BFA50000
001FFFFF0000
007FFFFF0000
00FFFEFF0000
00FFD0060000
00FFC0000000
00FFD0000000
007FF0000000
007FF8000000
01FFFE001FF0
07FFFF802FE0
1FF9FFD02FE0
2FF07FF43FD0
3FE01FFDBFC0
3FE00BFFFF80
7FE002FFFF40
7FF000FFFE00
3FF8007FFC00
2FFE41FFFD00
0FFFFFFFFF40
07FFFFFFFFC0
01FFFFF9FFE0
001BFE407FF8
ENDCHAR
STARTCHAR U+0027
ENCODING 39
SWIDTH 281 0
DWIDTH 9 0
BBX 5 9 2 14
BITMAP
7F00
7F00
7F00
7F00
7F00
7F00
7F00
7F00
6A00
ENDCHAR
STARTCHAR U+0028
ENCODING 40
SWIDTH 406 0
DWIDTH 13 0
BBX 9 29 2 -5
BITMAP
00BF80
00FF40
02FE00
03FD00
07FC00
0FF800
1FF400
2FF000
2FF000
3FE000
7FE000
7FD000
7FD000
BFD000
BFD000
7FD000
7FD000
7FD000
3FE000
3FE000
2FF000
1FF400
0FF800
0BF800
07FC00
03FE00
01FF00
00FF40
006A40
ENDCHAR
STARTCHAR U+0029
ENCODING 41
SWIDTH 406 0
DWIDTH 13 0
BBX 9 29 2 -5
BITMAP
7F8000
3FD000
2FE000
1FF400
0FF800
0BFC00
07FD00
03FE00
02FF00
02FF40
01FF40
01FF40
01FF80
00FF80
00FF80
01FF80
01FF80
01FF40
01FF40
02FF00
03FF00
03FE00
07FD00
0BFC00
0FF400
1FF000
2FE000
7FC000
6A4000
ENDCHAR
STARTCHAR U+002A
ENCODING 42
SWIDTH 468 0
DWIDTH 15 0
BBX 15 15 0 8
BITMAP
000B8000
000B8000
100B8010
2D0B81F0
7F8B8BF4
1FFFFFD0
01FFFE00
007FF400
01FFFE00
1FFFFFD0
7F8B8BF4
2D0B81F0
000B8000
000B8000
000B8000
ENDCHAR
STARTCHAR U+002B
ENCODING 43
SWIDTH 750 0
DWIDTH 24 0
BBX 19 21 3 0
BITMAP
0000000000
0002F80000
0002F80000
0002F80000
0002F80000
0002F80000
0002F80000
0002F80000
0002F80000
FFFFFFFFF0
FFFFFFFFF0
FFFFFFFFF0
AAABFEAAA0
0002F80000
0002F80000
0002F80000
0002F80000
0002F80000
0002F80000
0002F80000
0002F80000
ENDCHAR
STARTCHAR U+002C
ENCODING 44
SWIDTH 343 0
DWIDTH 11 0
BBX 7 11 1 -5
BITMAP
0AA8
0FFC
0FFC
0FFC
0FFC
0FF8
1FF4
2FE0
3FC0
3F40
7E00
ENDCHAR
STARTCHAR U+002D
ENCODING 45
SWIDTH 375 0
DWIDTH 12 0
BBX 10 5 1 7
BITMAP
6AAA90
7FFFD0
7FFFD0
7FFFD0
7FFFD0
ENDCHAR
STARTCHAR U+002E
ENCODING 46
SWIDTH 343 0
DWIDTH 11 0
BBX 6 7 2 0
BITMAP
0000
3FF0
3FF0
3FF0
3FF0
3FF0
3FF0
ENDCHAR
STARTCHAR U+002F
ENCODING 47
SWIDTH 343 0
DWIDTH 11 0
BBX 11 27 0 -4
BITMAP
0002F4
0003F0
0007E0
000BE0
000FD0
000FC0
001F80
002F40
003F00
007F00
00BE00
00BD00
00FC00
01F800
02F400
03F400
07F000
07E000
0BD000
0FC000
1F8000
2F8000
3F4000
3F0000
7E0000
BD0000
680000
ENDCHAR
STARTCHAR U+0030
ENCODING 48
SWIDTH 625 0
DWIDTH 20 0
BBX 18 23 1 0
BITMAP
001BFE4000
00BFFFE000
02FFFFFC00
0BFFFFFE00
1FFE5BFF40
2FF802FF80
3FF401FFC0
7FF000FFD0
7FF000FFD0
BFF000BFE0
BFE000BFE0
BFE000BFE0
BFE000BFE0
BFF000BFE0
7FF000FFD0
7FF000FFD0
3FF401FFC0
2FF802FF80
1FFE5BFF40
0BFFFFFE00
03FFFFFC00
00BFFFE000
001BFE4000
ENDCHAR
STARTCHAR U+0031
ENCODING 49
SWIDTH 625 0
DWIDTH 20 0
BBX 16 23 3 0
BITMAP
16FFF400
BFFFF400
BFFFF400
BFFFF400
B93FF400
003FF400
003FF400
003FF400
003FF400
003FF400
003FF400
003FF400
003FF400
003FF400
003FF400
003FF400
003FF400
003FF400
157FF554
BFFFFFFC
BFFFFFFC
BFFFFFFC
BFFFFFFC
ENDCHAR
STARTCHAR U+0032
ENCODING 50
SWIDTH 625 0
DWIDTH 20 0
BBX 16 23 2 0
BITMAP
06BFE900
7FFFFF80
BFFFFFF0
BFFFFFF8
BE55BFFC
A4002FFD
00001FFD
00000FFD
00001FFC
00002FF8
00007FF4
0001FFE0
0007FF80
001FFE00
007FF800
01FFE000
0BFF8000
2FFD0000
BFF95555
BFFFFFFE
BFFFFFFE
BFFFFFFE
BFFFFFFE
ENDCHAR
STARTCHAR U+0033
ENCODING 51
SWIDTH 625 0
DWIDTH 20 0
BBX 17 23 1 0
BITMAP
01AFFA4000
1FFFFFF400
1FFFFFFD00
1FFFFFFF00
1E556FFF00
000007FF40
000007FF00
00001FFF00
007FFFFD00
007FFFF800
007FFFD000
007FFFF400
00006FFD00
000007FF00
000002FF80
000002FF80
000002FF80
200007FF80
3E506FFF40
3FFFFFFF00
3FFFFFFD00
3FFFFFE400
06BFFA4000
ENDCHAR
STARTCHAR U+0034
ENCODING 52
SWIDTH 625 0
DWIDTH 20 0
BBX 18 23 1 0
BITMAP
0000BFF800
0001FFF800
0002FFF800
0007FFF800
000FFFF800
002FEFF800
007F9FF800
00FF1FF800
01FD1FF800
03F81FF800
0BF41FF800
1FE01FF800
3FC01FF800
7F401FF800
BF556FF950
BFFFFFFFE0
BFFFFFFFE0
BFFFFFFFE0
BFFFFFFFE0
00001FF800
00001FF800
00001FF800
00001FF800
ENDCHAR
STARTCHAR U+0035
ENCODING 53
SWIDTH 625 0
DWIDTH 20 0
BBX 17 23 2 0
BITMAP
3FFFFFF800
3FFFFFF800
3FFFFFF800
3FFFFFF800
3FE5555400
3FD0000000
3FD0000000
3FFFF90000
3FFFFFD000
3FFFFFF400
3FFFFFFC00
39407FFD00
00001FFE00
00000BFF00
000007FF00
000007FF00
00000BFF00
A0001FFE00
BE51BFFD00
BFFFFFF800
BFFFFFF000
7FFFFF8000
06BFE90000
ENDCHAR
STARTCHAR U+0036
ENCODING 54
SWIDTH 625 0
DWIDTH 20 0
BBX 18 23 1 0
BITMAP
0006BFA400
002FFFFF00
00BFFFFF00
02FFFFFF00
07FF901600
0FFD000000
1FF8000000
2FF5AE9000
3FFBFFF800
3FFFFFFE00
3FFFFFFF40
7FFE07FFC0
7FFC01FFD0
3FF800FFD0
3FF800BFD0
3FF800BFD0
2FF800FFD0
1FFC00FFC0
0FFE02FF80
07FFEFFF40
02FFFFFD00
007FFFF400
000AFE4000
ENDCHAR
STARTCHAR U+0037
ENCODING 55
SWIDTH 625 0
DWIDTH 20 0
BBX 17 23 1 0
BITMAP
3FFFFFFF80
3FFFFFFF80
3FFFFFFF80
3FFFFFFF80
155557FF40
000007FF00
00000BFD00
00001FFC00
00002FF800
00003FF400
00007FE000
0000FFD000
0001FFC000
0002FF8000
0007FF0000
000BFE0000
000FFD0000
001FFC0000
003FF40000
007FF00000
00BFE00000
00FFD00000
02FF800000
ENDCHAR
STARTCHAR U+0038
ENCODING 56
SWIDTH 625 0
DWIDTH 20 0
BBX 18 23 1 0
BITMAP
006BFE9000
02FFFFF800
0BFFFFFF00
1FFFFFFF40
2FFC03FF80
2FF401FF80
2FF401FF80
1FFC03FF40
0FFFFFFE00
07FFFFE400
00BFFFE400
02FFFFFE00
0BFD07FF40
2FF401FFC0
3FF000FFC0
7FF000FFD0
7FF000FFD0
3FF401FFC0
3FFD03FFC0
2FFFFFFF40
0FFFFFFE00
02FFFFF800
006BFE9000
ENDCHAR
STARTCHAR U+0039
ENCODING 57
SWIDTH 625 0
DWIDTH 20 0
BBX 18 23 1 0
BITMAP
002BFA0000
01FFFFD000
0BFFFFF800
1FFFFFFD00
3FF80BFF00
7FF003FF40
7FE002FF80
7FE002FFC0
7FE002FFC0
7FF003FFC0
3FF91BFFC0
2FFFFFFFD0
0FFFFFFFC0
02FFFEFFC0
006BE4FFC0
000001FF80
000002FF40
000007FF00
0E406FFD00
0FFFFFF800
0FFFFFE000
0FFFFF8000
05BFE80000
ENDCHAR
STARTCHAR U+003A
ENCODING 58
SWIDTH 375 0
DWIDTH 12 0
BBX 6 18 3 0
BITMAP
BFD0
BFD0
BFD0
BFD0
BFD0
BFD0
0000
0000
0000
0000
0000
0000
BFD0
BFD0
BFD0
BFD0
BFD0
BFD0
ENDCHAR
STARTCHAR U+003B
ENCODING 59
SWIDTH 375 0
DWIDTH 12 0
BBX 8 22 1 -4
BITMAP
0BFD
0BFD
0BFD
0BFD
0BFD
0BFD
0000
0000
0000
0000
0000
0AA9
0BFD
0BFD
0BFD
0BFD
0FFC
0FF4
1FF0
2FD0
2F80
3F00
ENDCHAR
STARTCHAR U+003C
ENCODING 60
SWIDTH 750 0
DWIDTH 24 0
BBX 19 20 3 0
BITMAP
0000000000
00000000B0
0000001BF0
000002FFF0
00006FFFF0
000BFFFE40
01BFFFD000
2FFFF90000
FFFE400000
FFE4000000
FFE4000000
FFFF800000
1BFFF90000
01BFFFE400
0006FFFF40
00006FFFF0
000001BFF0
0000001BF0
0000000060
0000000000
ENDCHAR
STARTCHAR U+003D
ENCODING 61
SWIDTH 750 0
DWIDTH 24 0
BBX 19 11 3 5
BITMAP
FFFFFFFFF0
FFFFFFFFF0
FFFFFFFFF0
AAAAAAAAA0
0000000000
0000000000
0000000000
AAAAAAAAA0
FFFFFFFFF0
FFFFFFFFF0
FFFFFFFFF0
ENDCHAR
STARTCHAR U+003E
ENCODING 62
SWIDTH 750 0
DWIDTH 24 0
BBX 19 20 3 0
BITMAP
0000000000
E400000000
FE40000000
FFF9000000
FFFF900000
1BFFFE4000
006FFFE400
0006FFFF80
00001BFFF0
000000BFF0
000001BFF0
00001FFFF0
0006FFFE40
01BFFFE400
1BFFFD0000
FFFF900000
FFF4000000
FE40000000
9000000000
0000000000
ENDCHAR
STARTCHAR U+003F
ENCODING 63
SWIDTH 531 0
DWIDTH 17 0
BBX 14 23 1 0
BITMAP
06BFE400
3FFFFE00
3FFFFFC0
3FFFFFD0
3E55FFE0
24007FE0
00007FE0
0000BFE0
0001FFD0
0007FF80
001FFE00
003FF800
00BFE000
00FFD000
00FFC000
00554000
00000000
00AA8000
00FFC000
00FFC000
00FFC000
00FFC000
00FFC000
ENDCHAR
STARTCHAR U+0040
ENCODING 64
SWIDTH 906 0
DWIDTH 29 0
BBX 26 28 1 -6
BITMAP
00001AFF900000
0001BFFFFE0000
000BFFFFFFD000
002FF5006FF400
00BF400007FC00
02FD000000BE00
03F40000002F40
0BD006F8690FC0
0F802FFFBD0BD0
1F407FFFFD07D0
2F00FE07FD03E0
3E01FD01FD03E0
3E01FC00FD03E0
3E02F800FD03E0
3E02F800FD07E0
3E01FC00FD0BD0
3E01FD01FD0FC0
2F00FE07FD7F40
1F407FFFFFFE00
0FC02FFFBFF400
0BD006F8BE4000
07F40000000000
02FD0000014000
00BF4000078000
002FF501BFD000
000BFFFFFF8000
0001FFFFFD0000
00001AFE900000
ENDCHAR
STARTCHAR U+0041
ENCODING 65
SWIDTH 687 0
DWIDTH 22 0
BBX 23 23 0 0
BITMAP
0001FFF80000
0002FFFC0000
0003FFFD0000
0007FFFE0000
000BFFFF0000
000FFFFF4000
001FFAFF8000
002FF9FFC000
003FF4FFD000
007FF0BFE000
00BFE07FF000
00FFD03FF400
01FFC02FF800
02FF801FFC00
03FF955FFD00
07FFFFFFFE00
0BFFFFFFFF00
0FFFFFFFFF40
1FFFFFFFFF80
2FF80001FFC0
3FF40000FFD0
7FF00000BFE0
BFE000007FF0
ENDCHAR
STARTCHAR U+0042
ENCODING 66
SWIDTH 687 0
DWIDTH 22 0
BBX 18 23 2 0
BITMAP
7FFFFE9000
7FFFFFFD00
7FFFFFFF00
7FFFFFFF80
7FF417FFC0
7FF002FFC0
7FF001FFC0
7FF002FFC0
7FF017FF80
7FFFFFFE00
7FFFFFF800
7FFFFFFE00
7FFFFFFF80
7FF006FFD0
7FF000BFE0
7FF000BFE0
7FF000BFF0
7FF000FFE0
7FF006FFE0
7FFFFFFFD0
7FFFFFFF80
7FFFFFFE00
7FFFFFA000
ENDCHAR
STARTCHAR U+0043
ENCODING 67
SWIDTH 656 0
DWIDTH 21 0
BBX 19 23 1 0
BITMAP
0001AFF900
001FFFFFE0
00BFFFFFF4
02FFFFFFF4
0BFFF95BF4
1FFF800074
2FFE000000
3FFC000000
7FF4000000
7FF4000000
7FF0000000
BFF0000000
7FF0000000
7FF4000000
7FF4000000
3FFC000000
2FFE000000
1FFF800074
0BFFF95BF4
02FFFFFFF4
00BFFFFFF4
001FFFFFE0
0001AFF900
ENDCHAR
STARTCHAR U+0044
ENCODING 68
SWIDTH 750 0
DWIDTH 24 0
BBX 21 23 2 0
BITMAP
7FFFFA500000
7FFFFFF90000
7FFFFFFF8000
7FFFFFFFE000
7FFAAFFFF400
7FF001FFFC00
7FF0002FFE00
7FF0000FFF00
7FF0000BFF00
7FF00007FF40
7FF00007FF40
7FF00007FF40
7FF00007FF40
7FF00007FF40
7FF0000BFF00
7FF0000FFF00
7FF0002FFE00
7FF001FFFC00
7FFAAFFFF400
7FFFFFFFE000
7FFFFFFF8000
7FFFFFFD0000
7FFFFA500000
ENDCHAR
STARTCHAR U+0045
ENCODING 69
SWIDTH 625 0
DWIDTH 20 0
BBX 16 23 2 0
BITMAP
7FFFFFFD
7FFFFFFD
7FFFFFFD
7FFFFFFD
7FFAAAA8
7FF00000
7FF00000
7FF00000
7FFAAAA4
7FFFFFF8
7FFFFFF8
7FFFFFF8
7FFFFFF8
7FF00000
7FF00000
7FF00000
7FF00000
7FF00000
7FFAAAA9
7FFFFFFE
7FFFFFFE
7FFFFFFE
7FFFFFFE
ENDCHAR
STARTCHAR U+0046
ENCODING 70
SWIDTH 625 0
DWIDTH 20 0
BBX 16 23 2 0
BITMAP
7FFFFFFD
7FFFFFFD
7FFFFFFD
7FFFFFFD
7FFAAAA8
7FF00000
7FF00000
7FF00000
7FFAAAA4
7FFFFFF8
7FFFFFF8
7FFFFFF8
7FFFFFF8
7FF00000
7FF00000
7FF00000
7FF00000
7FF00000
7FF00000
7FF00000
7FF00000
7FF00000
7FF00000
ENDCHAR
STARTCHAR U+0047
ENCODING 71
SWIDTH 750 0
DWIDTH 24 0
BBX 21 23 1 0
BITMAP
0001AFFA4000
001FFFFFF900
00BFFFFFFE00
02FFFFFFFE00
0BFFF95AFE00
1FFF80001A00
2FFE00000000
3FFC00000000
7FF400000000
7FF400000000
7FF000FFFF80
BFF000FFFF80
7FF000FFFF80
7FF400FFFF80
7FF40002FF80
3FFC0002FF80
2FFE0002FF80
1FFF8002FF80
0BFFF95BFF80
02FFFFFFFF80
00BFFFFFFF40
001FFFFFF900
0001AFFA4000
ENDCHAR
STARTCHAR U+0048
ENCODING 72
SWIDTH 750 0
DWIDTH 24 0
BBX 20 23 2 0
BITMAP
7FF0000FFD
7FF0000FFD
7FF0000FFD
7FF0000FFD
7FF0000FFD
7FF0000FFD
7FF0000FFD
7FF0000FFD
7FFAAAAFFD
7FFFFFFFFD
7FFFFFFFFD
7FFFFFFFFD
7FFFFFFFFD
7FF0000FFD
7FF0000FFD
7FF0000FFD
7FF0000FFD
7FF0000FFD
7FF0000FFD
7FF0000FFD
7FF0000FFD
7FF0000FFD
7FF0000FFD
ENDCHAR
STARTCHAR U+0049
ENCODING 73
SWIDTH 343 0
DWIDTH 11 0
BBX 7 23 2 0
BITMAP
7FF0
7FF0
7FF0
7FF0
7FF0
7FF0
7FF0
7FF0
7FF0
7FF0
7FF0
7FF0
7FF0
7FF0
7FF0
7FF0
7FF0
7FF0
7FF0
7FF0
7FF0
7FF0
7FF0
ENDCHAR
STARTCHAR U+004A
ENCODING 74
SWIDTH 343 0
DWIDTH 11 0
BBX 11 30 -2 -7
BITMAP
007FF0
007FF0
007FF0
007FF0
007FF0
007FF0
007FF0
007FF0
007FF0
007FF0
007FF0
007FF0
007FF0
007FF0
007FF0
007FF0
007FF0
007FF0
007FF0
007FF0
007FF0
007FF0
007FF0
00BFF0
01FFE0
6BFFD0
BFFFC0
BFFF40
BFFD00
BF9000
ENDCHAR
STARTCHAR U+004B
ENCODING 75
SWIDTH 687 0
DWIDTH 22 0
BBX 22 23 2 0
BITMAP
7FF0002FFE00
7FF000BFF800
7FF001FFE000
7FF007FF8000
7FF01FFF0000
7FF07FFC0000
7FF1FFF40000
7FF7FFD00000
7FFFFF400000
7FFFFD000000
7FFFF4000000
7FFFF8000000
7FFFFE000000
7FFFFF400000
7FF7FFD00000
7FF2FFF40000
7FF0BFFD0000
7FF02FFF4000
7FF00BFFC000
7FF002FFF000
7FF000BFF800
7FF0003FFE00
7FF0000FFF80
ENDCHAR
STARTCHAR U+004C
ENCODING 76
SWIDTH 562 0
DWIDTH 18 0
BBX 16 23 2 0
BITMAP
7FF00000
7FF00000
7FF00000
7FF00000
7FF00000
7FF00000
7FF00000
7FF00000
7FF00000
7FF00000
7FF00000
7FF00000
7FF00000
7FF00000
7FF00000
7FF00000
7FF00000
7FF00000
7FFAAAA9
7FFFFFFE
7FFFFFFE
7FFFFFFE
7FFFFFFE
ENDCHAR
STARTCHAR U+004D
ENCODING 77
SWIDTH 906 0
DWIDTH 29 0
BBX 24 23 2 0
BITMAP
7FFE00003FFF
7FFF00007FFF
7FFF8000FFFF
7FFFC001FFFF
7FFFD002FFFF
7FFFE003FFFF
7FFFF007FFFF
7FEBF40BF7FF
7FE7F81FF3FF
7FE3FD2FE3FF
7FE2FE3FD3FF
7FE0FF7F83FF
7FE0BFFF43FF
7FE07FFF03FF
7FE03FFE03FF
7FE02FFD03FF
7FE01FFC03FF
7FE00BF403FF
7FE006A003FF
7FE0000003FF
7FE0000003FF
7FE0000003FF
7FE0000003FF
ENDCHAR
STARTCHAR U+004E
ENCODING 78
SWIDTH 750 0
DWIDTH 24 0
BBX 20 23 2 0
BITMAP
7FFC000BFD
7FFD000BFD
7FFF000BFD
7FFF400BFD
7FFFC00BFD
7FFFD00BFD
7FFFE00BFD
7FFFF40BFD
7FEBF80BFD
7FE3FD0BFD
7FE2FE0BFD
7FE0FF4BFD
7FE0BF8BFD
7FE07FDBFD
7FE02FEBFD
7FE01FFFFD
7FE00BFFFD
7FE007FFFD
7FE002FFFD
7FE001FFFD
7FE000BFFD
7FE0007FFD
7FE0002FFD
ENDCHAR
STARTCHAR U+004F
ENCODING 79
SWIDTH 750 0
DWIDTH 24 0
BBX 23 23 1 0
BITMAP
0001BFE90000
002FFFFF9000
00FFFFFFF400
03FFFFFFFD00
0BFFE5BFFF40
1FFF400BFF80
2FFD0002FFD0
3FF80001FFD0
7FF40000FFE0
7FF40000BFF0
7FF00000BFF0
BFF00000BFF0
7FF00000BFF0
7FF40000BFF0
7FF40000FFE0
3FF80001FFE0
2FFD0002FFD0
1FFF400BFF80
0BFFE5BFFF40
03FFFFFFFD00
00FFFFFFF800
002FFFFFD000
0001BFE90000
ENDCHAR
STARTCHAR U+0050
ENCODING 80
SWIDTH 656 0
DWIDTH 21 0
BBX 18 23 2 0
BITMAP
7FFFFF9000
7FFFFFFD00
7FFFFFFF40
7FFFFFFFC0
7FF55BFFD0
7FF001FFE0
7FF000BFF0
7FF000BFF0
7FF000BFF0
7FF001FFE0
7FF55BFFD0
7FFFFFFFC0
7FFFFFFF40
7FFFFFFD00
7FFFFF9000
7FF0000000
7FF0000000
7FF0000000
7FF0000000
7FF0000000
7FF0000000
7FF0000000
7FF0000000
ENDCHAR
STARTCHAR U+0051
ENCODING 81
SWIDTH 750 0
DWIDTH 24 0
BBX 23 28 1 -5
BITMAP
0001BFE90000
002FFFFFD000
00FFFFFFF800
03FFFFFFFE00
0BFFE5BFFF40
1FFF400BFF80
2FFD0002FFD0
3FF80001FFE0
7FF40000FFE0
7FF40000BFF0
7FF00000BFF0
BFF00000BFF0
7FF00000BFF0
7FF40000BFF0
7FF40000FFE0
3FF80001FFD0
2FFD0002FFC0
1FFF000BFF80
0BFFE5BFFF40
03FFFFFFFD00
01FFFFFFF400
002FFFFF9000
0001BFFF8000
000000BFD000
0000003FF000
0000001FF800
0000000BFE00
00000001AA00
ENDCHAR
STARTCHAR U+0052
ENCODING 82
SWIDTH 687 0
DWIDTH 22 0
BBX 20 23 2 0
BITMAP
7FFFFE9000
7FFFFFF800
7FFFFFFF00
7FFFFFFF40
7FF56FFF80
7FF003FFC0
7FF002FFC0
7FF002FF80
7FF002FF80
7FF00BFF00
7FFFFFFD00
7FFFFFF400
7FFFFFE000
7FFFFFFC00
7FF56FFE00
7FF00BFF40
7FF003FF80
7FF002FFC0
7FF000FFE0
7FF000BFF0
7FF0007FF4
7FF0002FFC
7FF0001FFD
ENDCHAR
STARTCHAR U+0053
ENCODING 83
SWIDTH 656 0
DWIDTH 21 0
BBX 17 23 2 0
BITMAP
00AFFA5000
0BFFFFFD00
2FFFFFFD00
7FFFFFFD00
BFF95AFD00
BFD0001900
FFC0000000
FFD0000000
BFF9000000
7FFFE90000
2FFFFFE000
0BFFFFFC00
01BFFFFE00
0005BFFF40
00000BFF80
000002FF80
400002FF80
B80003FF40
BFE56FFF40
BFFFFFFF00
BFFFFFFD00
6FFFFFF400
01AFFE4000
ENDCHAR
STARTCHAR U+0054
ENCODING 84
SWIDTH 625 0
DWIDTH 20 0
BBX 20 23 0 0
BITMAP
FFFFFFFFFD
FFFFFFFFFD
FFFFFFFFFD
FFFFFFFFFD
6AABFFAAA9
0003FF8000
0003FF8000
0003FF8000
0003FF8000
0003FF8000
0003FF8000
0003FF8000
0003FF8000
0003FF8000
0003FF8000
0003FF8000
0003FF8000
0003FF8000
0003FF8000
0003FF8000
0003FF8000
0003FF8000
0003FF8000
ENDCHAR
STARTCHAR U+0055
ENCODING 85
SWIDTH 718 0
DWIDTH 23 0
BBX 19 23 2 0
BITMAP
7FF0002FF8
7FF0002FF8
7FF0002FF8
7FF0002FF8
7FF0002FF8
7FF0002FF8
7FF0002FF8
7FF0002FF8
7FF0002FF8
7FF0002FF8
7FF0002FF8
7FF0002FF8
7FF0002FF8
7FF0002FF8
7FF0002FF8
7FF4003FF8
3FF4003FF4
3FFC00BFF4
1FFF9AFFF0
0FFFFFFFD0
07FFFFFF80
01FFFFFD00
001AFF9000
ENDCHAR
STARTCHAR U+0056
ENCODING 86
SWIDTH 687 0
DWIDTH 22 0
BBX 23 23 0 0
BITMAP
BFE000007FF0
7FF00000BFE0
3FF40000FFD0
2FF80001FFC0
1FFC0002FF80
0FFD0003FF40
0BFE0007FF00
07FF000BFE00
03FF400FFD00
02FF801FFC00
01FFC02FF800
00FFD03FF400
00BFE07FF000
007FF0BFE000
003FF4FFD000
002FF9FFC000
001FFEFF8000
000FFFFF4000
000BFFFF0000
0007FFFE0000
0003FFFD0000
0002FFFC0000
0001FFF80000
ENDCHAR
STARTCHAR U+0057
ENCODING 87
SWIDTH 1000 0
DWIDTH 32 0
BBX 31 23 0 0
BITMAP
3FF0002FF8001FF8
2FF4003FF8002FF8
2FF8007FFC002FF4
1FF8007FFD003FF0
1FFC00BFFD007FF0
0FFD00FFFE007FE0
0BFD00FEFF00BFD0
0BFE01FDBF00FFD0
07FF02FD7F40FFC0
03FF02FC7F81FF80
03FF43F83F82FF80
02FF87F83FC2FF40
01FF87F42FD3FF40
01FFCBF01FD7FF00
00FFDFF01FE7FE00
00BFDFE00FEBFE00
00BFFFD00BFFFD00
007FFFD00BFFFC00
003FFFC007FFFC00
003FFFC003FFF800
002FFF8003FFF400
001FFF4002FFF400
001FFF4001FFF000
ENDCHAR
STARTCHAR U+0058
ENCODING 88
SWIDTH 687 0
DWIDTH 22 0
BBX 22 23 0 0
BITMAP
3FF80002FFC0
1FFD0007FF40
0BFF000FFE00
03FF802FFD00
01FFD03FF800
00BFF0BFF000
003FF9FFD000
002FFFFF8000
000FFFFF0000
0007FFFD0000
0002FFF80000
0001FFF80000
0003FFFC0000
000BFFFE0000
001FFFFF4000
002FFEFFC000
007FF4FFE000
00FFE07FF400
02FFC02FF800
07FF401FFD00
0FFE000BFF00
2FFC0003FF80
3FF80001FFD0
ENDCHAR
STARTCHAR U+0059
ENCODING 89
SWIDTH 656 0
DWIDTH 21 0
BBX 23 23 -1 0
BITMAP
3FFC0000FFE0
1FFE0002FFD0
0BFF0007FF80
07FF800BFF00
02FFD01FFD00
00FFE03FF800
007FF4BFF400
002FFDFFE000
001FFFFFC000
000BFFFF4000
0003FFFE0000
0001FFFD0000
0000BFF80000
00007FF40000
00007FF00000
00007FF00000
00007FF00000
00007FF00000
00007FF00000
00007FF00000
00007FF00000
00007FF00000
00007FF00000
ENDCHAR
STARTCHAR U+005A
ENCODING 90
SWIDTH 656 0
DWIDTH 21 0
BBX 19 23 1 0
BITMAP
7FFFFFFFF4
7FFFFFFFF4
7FFFFFFFF4
7FFFFFFFF4
6AAAAAFFE0
000007FF80
00000FFF00
00002FFD00
00007FF800
0001FFE000
0003FFC000
000BFF4000
001FFE0000
007FF80000
00FFF00000
02FFD00000
0BFF400000
1FFE000000
3FFEAAAAA4
BFFFFFFFF8
BFFFFFFFF8
BFFFFFFFF8
BFFFFFFFF8
ENDCHAR
STARTCHAR U+005B
ENCODING 91
SWIDTH 406 0
DWIDTH 13 0
BBX 10 29 2 -5
BITMAP
BFFFD0
BFFFD0
BFFFD0
BFEA80
BFD000
BFD000
BFD000
BFD000
BFD000
BFD000
BFD000
BFD000
BFD000
BFD000
BFD000
BFD000
BFD000
BFD000
BFD000
BFD000
BFD000
BFD000
BFD000
BFD000
BFD000
BFFFD0
BFFFD0
BFFFD0
6AAA80
ENDCHAR
STARTCHAR U+005C
ENCODING 92
SWIDTH 343 0
DWIDTH 11 0
BBX 11 27 0 -4
BITMAP
FD0000
BE0000
7E0000
3F0000
2F4000
1F8000
1FC000
0FD000
0BD000
07E000
03F000
02F400
02F800
01FC00
00FC00
00BD00
007E00
003F00
003F40
002F80
001FC0
000FC0
000BD0
0007E0
0007F0
0003F4
0001A4
ENDCHAR
STARTCHAR U+005D
ENCODING 93
SWIDTH 406 0
DWIDTH 13 0
BBX 10 29 1 -5
BITMAP
3FFFE0
3FFFE0
3FFFE0
2ABFE0
003FE0
003FE0
003FE0
003FE0
003FE0
003FE0
003FE0
003FE0
003FE0
003FE0
003FE0
003FE0
003FE0
003FE0
003FE0
003FE0
003FE0
003FE0
003FE0
003FE0
003FE0
3FFFE0
3FFFE0
3FFFE0
2AAA90
ENDCHAR
STARTCHAR U+005E
ENCODING 94
SWIDTH 750 0
DWIDTH 24 0
BBX 20 9 2 15
BITMAP
0000FF4000
0003FFC000
000BFFE000
002FFFF800
007FEBFE00
01FF41FF40
03FD007FD0
0BF4000BF0
2F800002F8
ENDCHAR
STARTCHAR U+005F
ENCODING 95
SWIDTH 437 0
DWIDTH 14 0
BBX 15 3 0 -8
BITMAP
FFFFFFF4
FFFFFFF4
FFFFFFF4
ENDCHAR
STARTCHAR U+0060
ENCODING 96
SWIDTH 437 0
DWIDTH 14 0
BBX 9 6 1 20
BITMAP
7F8000
1FD000
0BF000
02F800
00BD00
003F00
ENDCHAR
STARTCHAR U+0061
ENCODING 97
SWIDTH 593 0
DWIDTH 19 0
BBX 17 18 1 0
BITMAP
05AFFA4000
1FFFFFE000
1FFFFFF800
1FEABFFD00
15000BFE00
000003FF00
01AFFFFF00
0BFFFFFF00
2FFFFFFF40
7FF957FF40
BFE003FF40
BFD003FF40
BFD00BFF40
BFF01FFF40
7FFEFFFF40
3FFFFBFF40
1FFFE3FF40
02FE43FF40
ENDCHAR
STARTCHAR U+0062
ENCODING 98
SWIDTH 656 0
DWIDTH 21 0
BBX 18 24 2 0
BITMAP
BFD0000000
BFD0000000
BFD0000000
BFD0000000
BFD0000000
BFD0000000
BFD0BF9000
BFD7FFF400
BFEFFFFD00
BFFFFFFF00
BFFD1BFF80
BFF402FFC0
BFE001FFC0
BFE000FFD0
BFD000FFD0
BFD000FFD0
BFE000FFD0
BFE001FFC0
BFF402FFC0
BFFD1BFF80
BFFFFFFF00
BFEFFFFD00
BFD7FFF400
BFD0BF9000
ENDCHAR
STARTCHAR U+0063
ENCODING 99
SWIDTH 531 0
DWIDTH 17 0
BBX 15 18 1 0
BITMAP
001BFE90
01FFFFF0
07FFFFF0
1FFFFFF0
2FFE41B0
7FF80000
7FF00000
BFE00000
BFE00000
BFE00000
BFE00000
7FF00000
7FF80000
2FFE41B0
1FFFFFF0
07FFFFF0
01FFFFF0
001BFE90
ENDCHAR
STARTCHAR U+0064
ENCODING 100
SWIDTH 656 0
DWIDTH 21 0
BBX 18 24 1 0
BITMAP
000000FFD0
000000FFD0
000000FFD0
000000FFD0
000000FFD0
000000FFD0
006F90FFD0
02FFF8FFD0
0BFFFEFFD0
1FFFFFFFD0
3FFD1BFFD0
7FF402FFD0
7FF001FFD0
BFE000FFD0
BFE000FFD0
BFE000FFD0
BFE000FFD0
7FF001FFD0
7FF402FFD0
3FFD1BFFD0
1FFFFFFFD0
0BFFFEFFD0
02FFF8FFD0
006F90FFD0
ENDCHAR
STARTCHAR U+0065
ENCODING 101
SWIDTH 625 0
DWIDTH 20 0
BBX 18 18 1 0
BITMAP
001BFE4000
01FFFFE000
07FFFFFC00
1FFFBFFE00
2FF807FF40
7FF001FF80
7FE000FFC0
BFFFFFFFC0
BFFFFFFFC0
BFFFFFFFC0
BFE5555540
BFE0000000
7FF0000140
3FF9001B40
1FFFEBFF40
07FFFFFF40
01FFFFFE40
001BFF9000
ENDCHAR
STARTCHAR U+0066
ENCODING 102
SWIDTH 406 0
DWIDTH 13 0
BBX 13 24 0 0
BITMAP
001BFF80
00BFFF80
01FFFF80
02FFEA80
03FF4000
03FF0000
7FFFFF40
7FFFFF40
7FFFFF40
7FFFFF40
03FF0000
03FF0000
03FF0000
03FF0000
03FF0000
03FF0000
03FF0000
03FF0000
03FF0000
03FF0000
03FF0000
03FF0000
03FF0000
03FF0000
ENDCHAR
STARTCHAR U+0067
ENCODING 103
SWIDTH 656 0
DWIDTH 21 0
BBX 18 25 1 -7
BITMAP
006F90FFD0
02FFF8FFD0
0BFFFEFFD0
1FFFFFFFD0
3FFD0BFFD0
7FF402FFD0
7FF001FFD0
BFE000FFD0
BFE000FFD0
BFE000FFD0
BFE000FFD0
7FF001FFD0
7FF402FFD0
3FFD1BFFD0
1FFFFFFFD0
0BFFFEFFD0
02FFF8FFD0
006F90FFC0
000001FFC0
000002FF80
0A400BFF40
0BFABFFE00
0BFFFFFC00
0BFFFFE000
01AFFA0000
ENDCHAR
STARTCHAR U+0068
ENCODING 104
SWIDTH 656 0
DWIDTH 21 0
BBX 17 24 2 0
BITMAP
BFD0000000
BFD0000000
BFD0000000
BFD0000000
BFD0000000
BFD0000000
BFD0BF9000
BFD7FFF400
BFEFFFFD00
BFFFFFFE00
BFFE5FFF00
BFF407FF00
BFF003FF40
BFE003FF40
BFD002FF40
BFD002FF40
BFD002FF40
BFD002FF40
BFD002FF40
BFD002FF40
BFD002FF40
BFD002FF40
BFD002FF40
BFD002FF40
ENDCHAR
STARTCHAR U+0069
ENCODING 105
SWIDTH 312 0
DWIDTH 10 0
BBX 6 24 2 0
BITMAP
BFD0
BFD0
BFD0
BFD0
6A90
0000
BFD0
BFD0
BFD0
BFD0
BFD0
BFD0
BFD0
BFD0
BFD0
BFD0
BFD0
BFD0
BFD0
BFD0
BFD0
BFD0
BFD0
BFD0
ENDCHAR
STARTCHAR U+006A
ENCODING 106
SWIDTH 312 0
DWIDTH 10 0
BBX 9 31 -1 -7
BITMAP
02FF40
02FF40
02FF40
02FF40
01AA40
000000
02FF40
02FF40
02FF40
02FF40
02FF40
02FF40
02FF40
02FF40
02FF40
02FF40
02FF40
02FF40
02FF40
02FF40
02FF40
02FF40
02FF40
02FF40
02FF40
02FF40
07FF00
AFFE00
FFFD00
FFF800
FF9000
ENDCHAR
STARTCHAR U+006B
ENCODING 107
SWIDTH 593 0
DWIDTH 19 0
BBX 18 24 2 0
BITMAP
BFD0000000
BFD0000000
BFD0000000
BFD0000000
BFD0000000
BFD0000000
BFD007FF80
BFD00FFE00
BFD03FF800
BFD0BFE000
BFD2FFC000
BFDBFF0000
BFFFFC0000
BFFFF40000
BFFFE00000
BFFFF40000
BFFFFD0000
BFDBFF4000
BFD3FFC000
BFD0FFE000
BFD07FF800
BFD01FFE00
BFD00BFF40
BFD002FFD0
ENDCHAR
STARTCHAR U+006C
ENCODING 108
SWIDTH 312 0
DWIDTH 10 0
BBX 6 24 2 0
BITMAP
BFD0
BFD0
BFD0
BFD0
BFD0
BFD0
BFD0
BFD0
BFD0
BFD0
BFD0
BFD0
BFD0
BFD0
BFD0
BFD0
BFD0
BFD0
BFD0
BFD0
BFD0
BFD0
BFD0
BFD0
ENDCHAR
STARTCHAR U+006D
ENCODING 109
SWIDTH 937 0
DWIDTH 30 0
BBX 26 18 2 0
BITMAP
BFD1BE401BF800
BFD7FFE07FFF00
BFEFFFF9FFFF80
BFFFFFFFFFFFC0
BFFD6FFFE6FFD0
BFF40BFF40BFE0
BFF00BFF007FE0
BFE00BFE007FE0
BFD007FE007FE0
BFD007FE007FE0
BFD007FE007FE0
BFD007FE007FE0
BFD007FE007FE0
BFD007FE007FE0
BFD007FE007FE0
BFD007FE007FE0
BFD007FE007FE0
BFD007FE007FE0
ENDCHAR
STARTCHAR U+006E
ENCODING 110
SWIDTH 656 0
DWIDTH 21 0
BBX 17 18 2 0
BITMAP
BFD0BF9000
BFD7FFF400
BFEFFFFD00
BFFFFFFE00
BFFE5FFF00
BFF407FF00
BFF003FF40
BFE003FF40
BFD002FF40
BFD002FF40
BFD002FF40
BFD002FF40
BFD002FF40
BFD002FF40
BFD002FF40
BFD002FF40
BFD002FF40
BFD002FF40
ENDCHAR
STARTCHAR U+006F
ENCODING 111
SWIDTH 625 0
DWIDTH 20 0
BBX 18 18 1 0
BITMAP
001BFE4000
01FFFFF400
0BFFFFFD00
1FFFFFFF00
3FFD07FF80
7FF401FFC0
BFE000FFD0
BFE000BFD0
BFE000BFE0
BFE000BFE0
BFE000BFD0
BFE000FFD0
7FF401FFC0
3FFD07FF80
1FFFFFFF00
0BFFFFFD00
01FFFFF400
001BFE4000
ENDCHAR
STARTCHAR U+0070
ENCODING 112
SWIDTH 656 0
DWIDTH 21 0
BBX 18 25 2 -7
BITMAP
BFD0BF9000
BFD7FFF400
BFEFFFFD00
BFFFFFFF00
BFFD1BFF80
BFF402FFC0
BFE001FFC0
BFE000FFD0
BFD000FFD0
BFD000FFD0
BFE000FFD0
BFE001FFC0
BFF402FFC0
BFFD1BFF80
BFFFFFFF00
BFEFFFFD00
BFD7FFF400
BFD0BF9000
BFD0000000
BFD0000000
BFD0000000
BFD0000000
BFD0000000
BFD0000000
BFD0000000
ENDCHAR
STARTCHAR U+0071
ENCODING 113
SWIDTH 656 0
DWIDTH 21 0
BBX 18 25 1 -7
BITMAP
006F90FFD0
02FFF8FFD0
0BFFFEFFD0
1FFFFFFFD0
3FFD0BFFD0
7FF402FFD0
7FF001FFD0
BFE000FFD0
BFE000FFD0
BFE000FFD0
BFE000FFD0
7FF001FFD0
7FF402FFD0
3FFD1BFFD0
1FFFFFFFD0
0BFFFEFFD0
02FFF8FFD0
006F90FFD0
000000FFD0
000000FFD0
000000FFD0
000000FFD0
000000FFD0
000000FFD0
000000FFD0
ENDCHAR
STARTCHAR U+0072
ENCODING 114
SWIDTH 437 0
DWIDTH 14 0
BBX 13 18 2 0
BITMAP
BFD0BF00
BFD7FF00
BFEFFF00
BFFFFF00
BFFFAB00
BFF80000
BFF00000
BFE00000
BFE00000
BFD00000
BFD00000
BFD00000
BFD00000
BFD00000
BFD00000
BFD00000
BFD00000
BFD00000
ENDCHAR
STARTCHAR U+0073
ENCODING 115
SWIDTH 531 0
DWIDTH 17 0
BBX 15 18 1 0
BITMAP
01BFFA40
0FFFFFE0
2FFFFFE0
7FFEBFE0
7FD001A0
7FC00000
7FE40000
3FFFE900
2FFFFFD0
0BFFFFF0
006BFFF4
00002FF8
00000FF8
79001FF8
7FFAFFF4
7FFFFFF0
7FFFFFD0
06BFF900
ENDCHAR
STARTCHAR U+0074
ENCODING 116
SWIDTH 437 0
DWIDTH 14 0
BBX 14 23 0 0
BITMAP
02A90000
03FF0000
03FF0000
03FF0000
03FF0000
BFFFFFC0
BFFFFFC0
BFFFFFC0
BFFFFFC0
03FF0000
03FF0000
03FF0000
03FF0000
03FF0000
03FF0000
03FF0000
03FF0000
03FF0000
03FF4000
02FFFF80
01FFFF80
00BFFF80
001BFF80
ENDCHAR
STARTCHAR U+0075
ENCODING 117
SWIDTH 656 0
DWIDTH 21 0
BBX 17 18 2 0
BITMAP
BFD003FF00
BFD003FF00
BFD003FF00
BFD003FF00
BFD003FF00
BFD003FF00
BFD003FF00
BFD003FF00
BFD003FF00
BFD003FF00
BFD003FF00
BFD007FF00
BFE00FFF00
7FF97FFF00
3FFFFFFF00
2FFFFBFF00
0FFFE3FF00
02FE43FF00
ENDCHAR
STARTCHAR U+0076
ENCODING 118
SWIDTH 593 0
DWIDTH 19 0
BBX 19 18 0 0
BITMAP
7FE0003FF4
3FF0007FE0
2FF4007FD0
1FF800BFC0
0FFC00FF80
0BFD01FF40
07FE02FF00
03FF03FE00
02FF07FD00
01FF4BFC00
00FF8FF800
00BFDFF400
007FFFF000
003FFFE000
002FFFD000
001FFFC000
000FFF8000
000BFF4000
ENDCHAR
STARTCHAR U+0077
ENCODING 119
SWIDTH 843 0
DWIDTH 27 0
BBX 25 18 1 0
BITMAP
FFC00FF801FF40
BFD00FF802FF40
7FD01FFC02FF00
7FE02FFC03FE00
3FF02FFD07FE00
2FF03FFE07FD00
1FF47FBE0BFC00
1FF87F7F0FFC00
0FF8BE3F4FF800
0BFCFD3F5FF400
0BFDFD2FAFF400
07FEFC1FEFF000
03FFF81FFFE000
03FFF80FFFD000
02FFF40BFFD000
01FFF40BFFC000
01FFF007FF8000
00FFE003FF8000
ENDCHAR
STARTCHAR U+0078
ENCODING 120
SWIDTH 593 0
DWIDTH 19 0
BBX 19 18 0 0
BITMAP
3FF400BFE0
1FFC01FFC0
0BFE03FF40
03FF4BFE00
01FF9FFC00
00BFFFF400
003FFFE000
001FFFC000
000BFF4000
000FFF8000
002FFFD000
007FFFF000
00FFEFF800
02FF8FFD00
07FF07FF00
0FFD02FF80
2FF800FFD0
7FF000BFE0
ENDCHAR
STARTCHAR U+0079
ENCODING 121
SWIDTH 593 0
DWIDTH 19 0
BBX 19 25 0 -7
BITMAP
7FE0003FF0
3FF0007FE0
2FF400BFD0
1FF800BFC0
0FFC00FF80
0BFD01FF40
07FE02FF00
02FF03FE00
01FF47FD00
00FF8BFC00
00BFCFF800
007FEFF400
003FFFF000
002FFFE000
001FFFD000
000BFFC000
0007FF8000
0003FF4000
0002FF0000
0003FE0000
0007FD0000
02AFFC0000
03FFF40000
03FFE00000
03FE400000
ENDCHAR
STARTCHAR U+007A
ENCODING 122
SWIDTH 531 0
DWIDTH 17 0
BBX 15 18 1 0
BITMAP
7FFFFFF4
7FFFFFF4
7FFFFFF4
7FFFFFF4
0000BFF0
0002FFC0
0007FF40
001FFD00
003FF800
00FFE000
02FFC000
0BFF4000
1FFD0000
7FF80000
BFFFFFF4
BFFFFFF4
BFFFFFF4
BFFFFFF4
ENDCHAR
STARTCHAR U+007B
ENCODING 123
SWIDTH 656 0
DWIDTH 21 0
BBX 14 30 3 -6
BITMAP
0001BFF0
000BFFF0
001FFFF0
002FFE90
003FF400
003FF000
003FE000
003FE000
003FE000
003FE000
007FE000
007FE000
01FFD000
7FFF8000
7FFE0000
7FFF4000
6BFFD000
00BFE000
007FE000
003FE000
003FE000
003FE000
003FE000
003FE000
003FF000
003FF800
002FFFF0
000FFFF0
0007FFF0
00005A90
ENDCHAR
STARTCHAR U+007C
ENCODING 124
SWIDTH 343 0
DWIDTH 11 0
BBX 4 33 3 -9
BITMAP
7F
7F
7F
7F
7F
7F
7F
7F
7F
7F
7F
7F
7F
7F
7F
7F
7F
7F
7F
7F
7F
7F
7F
7F
7F
7F
7F
7F
7F
7F
7F
7F
00
ENDCHAR
STARTCHAR U+007D
ENCODING 125
SWIDTH 656 0
DWIDTH 21 0
BBX 14 30 3 -6
BITMAP
7FE80000
7FFF4000
7FFFC000
6AFFD000
00BFD000
007FE000
007FE000
007FE000
007FE000
007FE000
007FE000
003FF000
003FF900
001FFFF0
0007FFF0
000FFFF0
002FFE90
003FF400
007FE000
007FE000
007FE000
007FE000
007FE000
007FE000
007FD000
01FFD000
7FFFC000
7FFF8000
7FFE0000
6A500000
ENDCHAR
STARTCHAR U+007E
ENCODING 126
SWIDTH 750 0
DWIDTH 24 0
BBX 19 8 3 6
BITMAP
0000000000
01A9000020
1FFFE401B0
BFFFFFAFF0
FFFFFFFFF0
F906FFFFD0
D0001BF900
0000000000
ENDCHAR
STARTCHAR U+00E9
ENCODING 233
SWIDTH 625 0
DWIDTH 20 0
BBX 18 26 1 0
BITMAP
000007F800
00000FE000
00002F8000
00007E0000
0000F80000
0001900000
0000000000
0000000000
001BFE4000
01FFFFE000
07FFFFFC00
1FFFBFFE00
2FF807FF40
7FF001FF80
7FE000FFC0
BFFFFFFFC0
BFFFFFFFC0
BFFFFFFFC0
BFE5555540
BFE0000000
7FF0000140
3FF9001B40
1FFFEBFF40
07FFFFFF40
01FFFFFE40
001BFF9000
ENDCHAR
STARTCHAR U+2013
ENCODING 8211
SWIDTH 437 0
DWIDTH 14 0
BBX 12 5 1 7
BITMAP
000000
7FFFFF
7FFFFF
7FFFFF
7FFFFF
ENDCHAR
STARTCHAR U+2014
ENCODING 8212
SWIDTH 906 0
DWIDTH 29 0
BBX 27 5 1 7
BITMAP
00000000000000
7FFFFFFFFFFFF4
7FFFFFFFFFFFF4
7FFFFFFFFFFFF4
7FFFFFFFFFFFF4
ENDCHAR
STARTCHAR U+2018
ENCODING 8216
SWIDTH 343 0
DWIDTH 11 0
BBX 8 10 2 13
BITMAP
00FC
02F8
07F8
0FF4
1FF0
3FE0
3FE0
3FE0
3FE0
3FE0
ENDCHAR
STARTCHAR U+2019
ENCODING 8217
SWIDTH 343 0
DWIDTH 11 0
BBX 7 10 1 13
BITMAP
0BFC
0BFC
0BFC
0BFC
0BFC
0FF4
1FE0
2FD0
2F80
3F00
ENDCHAR
STARTCHAR U+201C
ENCODING 8220
SWIDTH 593 0
DWIDTH 19 0
BBX 15 10 2 13
BITMAP
00FC03F0
02F80BF0
07F81FE0
0FF42FD0
1FF07FC0
3FE0BFC0
3FE0FFC0
3FE0FFC0
3FE0FFC0
3FE0FFC0
ENDCHAR
STARTCHAR U+201D
ENCODING 8221
SWIDTH 593 0
DWIDTH 19 0
BBX 14 10 2 13
BITMAP
0FFC2FF0
0FFC2FF0
0FFC2FF0
0FFC2FF0
0FF83FF0
1FF43FD0
1FE07F80
2FC0BF40
3F80FE00
7F00FC00
ENDCHAR
STARTCHAR U+2026
ENCODING 8230
SWIDTH 906 0
DWIDTH 29 0
BBX 25 7 2 0
BITMAP
00000000000000
BFD00FFC02FF80
BFD00FFC02FF80
BFD00FFC02FF80
BFD00FFC02FF80
BFD00FFC02FF80
BFD00FFC02FF80
ENDCHAR
ENDFONT
