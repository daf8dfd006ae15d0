A	文学	Literature
A1	小说	Fiction	A
A11	科幻小说	Science fiction	A1
A111	硬科幻	Hard science fiction	A11
A112	赛博朋克	Cyberpunk	A11
A12	武侠小说	Wuxia	A1
A13	历史小说	Historical fiction	A1
A14	悬疑推理	Mystery	A1
A2	诗歌	Poetry	A
A21	古典诗词	Classical poetry	A2
A22	现代诗	Modern poetry	A2
A3	散文	Essays	A
B	历史	History
B1	中国史	Chinese history	B
B11	唐宋史	Tang and Song	B1
B12	明清史	Ming and Qing	B1
B2	世界史	World history	B
B21	丝绸之路	The Silk Road	B2
C	少儿	Children's books
C1	绘本	Picture books	C
C2	儿童文学	Children's fiction	C
C21	神话传说	Myths and legends	C2
D	科学	Science
D1	天文学	Astronomy	D
D2	人工智能	Artificial intelligence	D
E	艺术	Art
E1	书法	Calligraphy	E
E2	中国画	Chinese painting	E
E3	戏曲	Chinese opera	E
E31	昆曲	Kunqu	E3
E32	京剧	Peking opera	E3
F	生活	Living
F1	饮食	Food and drink	F
F11	茶文化	Tea culture	F1
F12	川菜	Sichuan cooking	F1
F2	旅行	Travel	F
