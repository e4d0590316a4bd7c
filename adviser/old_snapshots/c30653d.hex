82d861f0f2897f1512233e514374757d53854ab676c2fbe7819aafea0180c3c9018297172bbb1b80517e64819aafea01
0071eafd819aaf40008242db3fee819aafea01000e27071a40420f8297172bbb1c80c2686201819aaf40008242db3fee
819aafea01404b4c0000819aaf408abe0c901a8c1cdb60aa8d38900f9144c1abe19ee9c0e1701b008793031b00389c1c
1b008c86471c0086326401e01b00bf2f201b809b82071b80c3c9011b00a493d68d9b6f9a
