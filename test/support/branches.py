"""Builds long branches for saved files, which name each message by its position in flight."""


class Branch:
    """Keeps track of the messages in flight, so that a script needn't work out their positions.

    Servers are named by number. This doesn't run the election: it trusts that each vote is given.
    """

    def __init__(self):
        self.moves = []
        self._in_flight = []

    def elect(self, candidate, *voters):
        """Times out the candidate, delivers its request to each voter, and then their votes."""
        self.moves.append({"time_out": f"s{candidate}"})
        self._send_to_others("request", candidate)
        for voter in voters:
            self._deliver_newest("request", candidate, voter)
            self._in_flight.append(("vote", voter, candidate))
        for voter in voters:
            self._deliver_newest("vote", voter, candidate)
        self._send_to_others("heartbeat", candidate)

    def crash_and_restart(self, *servers):
        for server in servers:
            self.moves += [{"crash": f"s{server}"}, {"restart": f"s{server}"}]

    def give_up(self, server):
        self.moves.append({"give_up": f"s{server}"})

    def drop_everything(self):
        self.moves += [{"drop": 0}] * len(self._in_flight)
        self._in_flight.clear()

    def _send_to_others(self, kind, sender):
        self._in_flight += [(kind, sender, other) for other in range(1, 6) if other != sender]

    def _deliver_newest(self, *message):
        at = next(at for at in reversed(range(len(self._in_flight))) if self._in_flight[at] == message)
        del self._in_flight[at]
        self.moves.append({"deliver": at})


def timeouts(server, count):
    """As if t had been held down. Each leaves four requests in flight."""
    return [{"time_out": f"s{server}"}] * count


def one_term_won_1401_times():
    """In lesson 8, S1 wins term 1 701 times, and then S2 wins it 700 times. That's 9,809 steps."""
    branch = Branch()
    branch.elect(1, 2, 3)
    for _ in range(700):
        branch.crash_and_restart(1)
        branch.elect(1, 4, 5)
    branch.crash_and_restart(2, 4, 5)
    branch.elect(2, 4, 5)
    for _ in range(699):
        branch.crash_and_restart(2)
        branch.elect(2, 4, 5)
    return branch.moves
