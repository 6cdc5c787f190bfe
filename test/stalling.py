"""Has strangers make 16 calls each, which is all that they may, and not read the replies."""
import time


def stall_ever_smaller(strangers, requests):
    """Each call is the first request that hasn't been refused yet. A request is a function of its caller."""
    stalled = []
    for stranger in strangers * 16:
        while (reply := stranger.stall(*requests[0](stranger))).status != 200 and len(requests) > 1:
            reply.close()
            requests = requests[1:]
        stalled.append(reply)
    return stalled


def fixed(*request):
    """A request that's the same for every caller."""
    return lambda _: request


def own_list(stranger):
    return "GET", stranger.list_path()


def let_go(stalled):
    for reply in stalled:
        reply.close()
    time.sleep(1)  # The server has to hear that they've gone.
