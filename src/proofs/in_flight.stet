// Why a change to one block is that change to the whole list.
part of in_flight
