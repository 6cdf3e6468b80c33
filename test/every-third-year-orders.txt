plant cedar B1
plant red C1
plant red B2
plant red B3
plant red C3
plant cedar A4
next 3
cut B1
cut C2
cut A4
cut A5
cut A6
cut B6
cut B8
creek B4
plant red B1
plant cedar C2
plant red A4
plant red B4
plant red C4
plant cedar A5
plant red B5
plant red C5
next 3
cut C1
cut B2
cut B3
creek B4
plant cedar C1
plant cedar B2
plant cedar B3
plant cedar A6
plant cedar B6
fence C6
plant red C6
next 3
plant red A7
plant red B7
fence C7
plant apple C7
plant red A8
next 3
cut B4
cut C4
cut B5
cut C5
cut C6
cut C7
plant cedar B1
plant red A4
plant cedar B4
plant cedar C4
plant cedar B5
plant cedar C5
plant cedar C6
plant red C7
plant red B8
next 3
fence C8
plant apple C8
fence A9
plant apple A9
fence B9
next 3
plant red B9
fence A10
plant apple A10
fence B10
next 3
cut A4
cut A7
cut B7
cut C7
cut A8
cut A10
plant red B1
plant cedar A4
plant red B5
plant cedar A7
plant cedar B7
plant cedar C7
plant cedar A8
plant red C8
plant red A9
plant red A10
next 3
cut A4
cut B8
plant red A4
plant cedar B8
fence B10
plant apple B10
fence C9
next 3
plant apple C9
fence C10
fence A11
fence B11
next 3
