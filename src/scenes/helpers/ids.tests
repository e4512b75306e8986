// Every map has the first few of these places and trails. So each has one id.

pub const cabin = 1
pub const lodge = 2
pub const lake = 3
pub const fell = 4

pub const lodge_lake = 1
pub const lake_fell = 2
pub const fell_cabin = 3
pub const cabin_lodge = 4
pub const fell_lodge = 5
