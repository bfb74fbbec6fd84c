# Library computer waiting list

An HTTP service where a library's free computers claim the next suitable patron, and sessions extend
until someone waiting needs that kind of machine.
