WEBVTT

00:01.000 --> 00:04.000
<v Nora>You said eight o'clock.

00:02.500 --> 00:05.000
<v Ivan>I said I'd <i>try!</i></v> [A door slams]

00:05.000 --> 00:06.000
Nora: Don't.
