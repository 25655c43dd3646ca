// What's left when a purchase that counted is taken back.
import ../../share/purchase { Purchase }
import ../../share/split { Shares }
import ./household { Side }

// `shares` are those that counted when `buyer` took it back.
pub data TakeBack { purchase: Purchase, buyer: Side, shares: Shares, at: Moment }
