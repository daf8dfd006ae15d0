1000	文学	Literature
1100	小说	Novels
1110	科幻	Science fiction
1120	武侠	Martial arts
1130	侦探推理	Detective stories
1140	网络小说	Web novels
1200	诗词曲赋	Verse
2000	历史	History
2100	中国古代史	Imperial China
3000	童书	Children
3100	图画书	Picture books
4000	科普读物	Popular science
4100	宇宙知识	The universe
5000	艺术	Arts
5100	书法篆刻	Calligraphy and seals
6100	烹饪美食	Cooking
