// The drive that's under way.
import ./drive { Drive, Order }
import ./mountain { Mountain }
import ./outlook

var current = Drive(Mountain(1))

pub live number = @current.mountain.number
pub live book = @current.book
pub live likely = outlook.cross_section(@book, @current.mountain.forecast)

pub fn give(order: Order) { @current.carry_out(order) }
