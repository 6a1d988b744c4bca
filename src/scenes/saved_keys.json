[
{"who": "2 /worlds/:id/publish", "key": "\n\nfed4664ed4405dc12476be21dc91e7496b6322949414b5163ba071504273283b", "sum": "\\xe2157af56cb511e0b412b8f423ddbbd868de850e17dff37a3ccf48f93df80912", "status": 200, "at": "2027-03-01T09:00:01.466912+00:00", "rank": 0, "outcome": "saved", "response": "\\x6b6570743118e10a3e7d57911c0a4f424c92a30423f5d13a12bc9f4c4811a77867353462dd35302e629a6ca4a29e", "until_ms": 1803978001466},
{"who": "2 /rooms/:id", "key": "\n\n7ee6237318f985580fb9007ad616604871a0e4c074f3f0b808d86a540ea76e80", "sum": "\\x4d491208ba687c46bc9db3cdcc49f1cb3ee105e7f545711f423f82b90e8cf361", "status": 200, "at": "2027-03-01T09:00:01.530552+00:00", "rank": 0, "outcome": "saved", "response": "\\x6b6570743168fc7514ae727ffc30d0c949c91f8857f7db6732dc482cb5b5d6c6eafc7ba4407a04c409e4c426125ff3f9c6ced9a7f380b9bfffbd029b3ab39d94bc5bad176b5d6764eb847a469edf035f9853d743d4c7013330b6f2b8e3f74350ae1ae4981229b565f507c03fc26fd3c9cab97ed05ac507b632516f655a797fcc7764cdb7bb54060bf6ad5cc43bf37e2130c9a0a2aba0c75be55891af7332dd97c1d27edc0bb0f4685a0625e75bac4164506b979cd4f3a4f307e7540b83a459b44440753897e59ef1fcf14e5a6551bc5e91208373c0a51a097577f7cb008fd1d6c886cfd092339c419248ed994400e66e553daf7035dc9aabc843c20b13685f22551652bb0f1d724b2384741b85f7d6cf1a503c41a09864c2196360", "until_ms": 1803978001530},
{"who": "2 /rooms/:id/undo", "key": "\n\n14be7bf291c9cdd477daa1eb55124d16d5630a30a9d0f770b5e7dd081e4ce165", "sum": "\\x3a58ac4937d93c36b17498f9d7d563cb928f7caf96b014e6f07aa7443e1e7bc4", "status": 200, "at": "2027-03-01T09:00:01.608332+00:00", "rank": 0, "outcome": "saved", "response": "\\x6b65707431f5adcf8683cf303b9bab6e5555f2ef5c0235fc90fc74997ff30c822fc2a856bdd0a617675ecdc6b8d7a5f1f1bfe5681ae1f7b9f7e4330f9df0fd1c8acbaf8bc4bc61a9db7be0f46cf0c3f5c7ca10357f17ecb7e5ce8b9f098c317ce37f84722534471c61ada15f35d88b6e9caab1f5123c78958de21b", "until_ms": 1803978001608},
{"who": "2", "key": "\n\nfbbf5b5ab98c936c9af99de8962f022e2119f14a9493a26316ab065c62517fe6", "sum": "\\x295d7d4866511a13bbc2b251c101123bdda9abb2ded8cc0ff4b509083824f0af", "status": 200, "at": "2027-03-01T09:00:01.690152+00:00", "rank": 0, "outcome": "saved", "response": "\\x6b65707431abc8e92e2546777d3eba52a9e96e7911cc612ddcad124240513195020e6824a91e5ea6f1fb1cfcb09f25bbe645cc3d6fb01ef0c69c77fb980ced88b2", "until_ms": 1803978001690},
{"who": "2 /rooms/:id", "key": "\n\n2e4bd11a6bb7fd1ab2491892eb6dcbf89ac7e60092cb17b38068252fc9420d67", "sum": "\\x71139c32bb545959c0714d91bcdd57a52ee9ef2fa49bed6cdc5e3ea480624586", "status": 200, "at": "2027-03-01T09:00:01.785102+00:00", "rank": 0, "outcome": "saved", "response": "\\x6b657074310d934216e4de6c02bbafe46a59a7ccb59eb7fe5569c1d54923d2aa9b9611ad762b0a424f025da742e904235ac7a08d0622aaaac0", "until_ms": 1803978001785}
]
