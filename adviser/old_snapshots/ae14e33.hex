835f0dd861f0f282a80cd13d01829d7b0aeb1bc03b47031b000e27078b7f1512233e514374757d53854ab676c2fbe7d9
f53df7819aaf408297172bbb1b40684cd3819aaf40819aaf40018242db3fee819aafea010095ba0a008297172bbb1b40
684cd3819aaf40008242db3fee819aafea01404b4c0000819aaf400084fd180147894b1b4c0000e0008bbe0c990e901a
8c1cdb60aa8d38900f9144c1abe19ee9e0000000001b40684cd3e0001b40e0060b001b008845c85b74b65a
