lesson 1 to 909: 4cdd8605745f05c8
lesson 910 to 1818: b615d8386d2710bb
lesson 1819 to 2727: 296e652fc6c885ae
lesson 2728 to 3636: fa81903dcf06c29b
lesson 3637 to 4545: 9e017f199657d574
lesson 4546 to 5454: 20ba3b61bbf574b9
lesson 5455 to 6363: b89be4798ef40333
lesson 6364 to 7272: 340672589ef2a3f2
lesson 7273 to 8181: b895924d3245b01e
lesson 8182 to 9090: d39e204a82ab8151
lesson 9091 to 9999: ae6389fbeb8ae132
hymn 1 to 909: 74771114fc2a0057
hymn 910 to 1818: 2aafa09beb8a1c4e
hymn 1819 to 2727: 3675a17bcc5d218f
hymn 2728 to 3636: e36d252fec21b8e9
hymn 3637 to 4545: 578a07d451f52b45
hymn 4546 to 5454: 46ef1123db671369
hymn 5455 to 6363: 4981d238dc4f9deb
hymn 6364 to 7272: f76dc4ffd9512847
hymn 7273 to 8181: fa5245dfb1400185
hymn 8182 to 9090: fbcc4f02cea7d091
hymn 9091 to 9999: 8b987ea180fa665d
anthem 1 to 909: 64f141ea03de166a
anthem 910 to 1818: d9e366fc8f2f3a78
anthem 1819 to 2727: 1db2b9ad5be03056
anthem 2728 to 3636: 2a0a77ccbb8bb407
anthem 3637 to 4545: 184fa9b82aa1bd25
anthem 4546 to 5454: d390b3e07891b61c
anthem 5455 to 6363: f5b3901c79c2a482
anthem 6364 to 7272: f737e9b608176e37
anthem 7273 to 8181: 6c995868b5183261
anthem 8182 to 9090: 70b4c292769ed8f3
anthem 9091 to 9999: 067a01a7c77a3e9b
