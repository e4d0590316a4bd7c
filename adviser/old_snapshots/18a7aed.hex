845f0dd861afb4f0f282a80cd13d01829d7b0aeb1b00a493d61b000e27078b7f1512233e514374757d53854ab676c2fb
e7d9f53df7819aaf408297172bbb1b00670476819aaf40819aaf40018242db3fee819aafea010095ba0a008297172bbb
1b00670476819aaf40008242db3fee819aafea010087930300819aaf400084fd180147894b1b4c0000e00082dd717b8e
1b005ed0b21b004bb6678bbe0c990e901a8c1cdb60aa8d38900f9144c1abe19ee9e0000000001b00670476e0001b001c
4e0e001b004bb6677ce59451
