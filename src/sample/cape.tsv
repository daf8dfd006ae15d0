ART	藝術設計	Art and design
GEN	類型小說	Genre fiction
HUM	人文史地	History and geography
KID	童書	Children and teens
LIF	生活風格	Lifestyle
LIT	華文創作	Chinese-language writing
SCI	自然科普	Science and nature
