ุKKw9bรกฦ~฿ฉývkซü๚ฎ‘—ซขP;๒kฉýภELvkซü๚ฑ<ื(
ภc์vkซü๚ฤ=๑