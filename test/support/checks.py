"""Small steps and checks that several scripts take."""
import os
import sys


def raised(kind, work):
    """Returns the error, or None if there was none."""
    try:
        work()
    except kind as error:
        return error
    return None


def counts(client):
    """Returns how many calls the server has, and how many bytes they hold."""
    stats = client.stats()
    return stats["calls"], stats["held"]


def wait_until_over(call):
    """Unlike `result`, this gives no credit."""
    while not call.is_over:
        call.client.exchange()


def skip_without_proc(reason):
    if not os.path.exists("/proc/self/task"):
        with open(os.environ["SKIP_FILE"], "w") as file:
            file.write(reason)
        sys.exit()
