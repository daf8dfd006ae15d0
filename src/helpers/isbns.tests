// The ISBNs that the tests use, each named for its book's title.
pub const xinghai = "9787000000018"   // 星海
pub const jianghu = "9787000000025"   // 江湖
pub const yuanxing = "9787000000032"  // 远行
pub const chahua = "9787000000049"    // 茶话
pub const weilai = "9787000000056"    // 未来
