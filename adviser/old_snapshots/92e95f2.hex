845f0dd861afb4f0f282a80cd13d01e08c7f151223a4443e514374757d53854ab676c2fbe7d9f53df7819aaf40829717
2bbb1c001b4d5218819aaf4084000d9fb38ec5cfde1b0087930300834120a5378d9f1c0094b94e18181d0000819aaf40
098242db3fee819aafea0a00a493d600a493d600a493d600a493d600a493d600a493d600a493d600a493d600a493d600
a493d6008297172bbb1c001b4d5218819aaf40008242db3fee819aaf4000819aaf400084fd180147894b1b4c0000e000
e08bbe0c990e901a8c1cdb60aa8d38900f9144c1abe19ee9e0001b008793031b00879303001c001b4d5218e0001c0094
b94e180000ea2078c2
