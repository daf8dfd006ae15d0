01.03	小说	Fiction
01.03.41	科幻与奇幻	SF and fantasy
01.03.51	历史演义	Historical sagas
01.05	诗歌散文	Poetry and prose
01.07	书画	Brush and ink
01.10	茶酒饮料	Tea and wine
01.36	历史文化	History and culture
01.41	少儿读物	Young readers
01.52	自然科学	Natural science
