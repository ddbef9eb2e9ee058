"""Small steps and checks that several scripts take."""
import os
import sys


def raised(kind, work):
    """Returns the error, or None if there was none."""
    try:
        work()
    except kind as error:
        return error
    return None


def counts(client):
    """Returns how many calls the server has, and how many bytes they hold."""
    stats = client.stats()
    return stats["calls"], stats["held"]


def wait_until_over(call):
    """Unlike `result`, this gives no credit."""
    while not call.is_over:
        call.client._connection.exchange()


def check_beside_stalled_calls(client, open_call, count):
    """Opens `count` summaries, of which only the last has credit for all its results. That one has to
    finish, and the others to use all their credit and hold nothing. Returns those, and the last."""
    stalled = [open_call(client, number, window=5000) for number in range(count - 1)]
    last = open_call(client, count - 1)
    wait_until_over(last)
    assert counts(client) == (count - 1, 0) and all(call._arrived == 5000 for call in stalled)
    return stalled, last


def skip_without_proc(reason):
    if not os.path.exists("/proc/self/task"):
        with open(os.environ["SKIP_FILE"], "w") as file:
            file.write(reason)
        sys.exit()
