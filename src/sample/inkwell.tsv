CLASSIC	国学经典	Chinese classics
FUTURE	未来世界	Future worlds
HISTORY	人文历史	Humanities
NOVEL	精品小说	Selected novels
SCIFI	科幻空间	Sci-fi
WUXIA	武侠仙侠	Wuxia and xianxia
