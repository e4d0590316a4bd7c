82d861f0f2897f1512233e514374757d53854ab676c2fbe7819aaf408297172bbb1c004827ad01819aaf40819aaf4001
8242db3fee819aafea0100d2496b1b008c86478297172bbb00819aafea0200a493d600a493d61b008793038242db3fee
819aaf4000819aafea010046c3238bbe0c990e901a8c1cdb60aa8d38900f9144c1abe19ee9e0000000001c00157ed401
c06d2d1b005ed0b21b005ed0b21b00cd56271b008c86472084553f
