"""Has one caller keep the server busy on many connections."""
import contextlib
import json
import resource
import selectors
import threading
import time

from harness import Client, herbarium, peak_megabytes

specimens = [f"s{number}" for number in range(1, 1001)]

_, most_files = resource.getrlimit(resource.RLIMIT_NOFILE)
resource.setrlimit(resource.RLIMIT_NOFILE, (most_files, most_files))


@contextlib.contextmanager
def rejected_chain():
    """Peer x, who has no rank, has sent a chain of 20 batches that each change 1,000 names."""
    # The memory limit decides how many connections the server takes.
    with herbarium({"kew": 9, "paris": 5, "x": None}, specimens, STET_MEMORY="8G") as process:
        x = Client("x")
        for at in range(20):
            assert x.submit(at, specimens, f"{at:0200}", [f"x/{at - 1}"] if at else []) == "rejected"
        yield process


def post(clients, request, times):
    for client in clients:
        client.socket.sendall((json.dumps(request) + "\n").encode() * times)


@contextlib.contextmanager
def reading(clients):
    """Reads these connections in the background, and counts each one's replies."""
    replies, is_done = [0] * len(clients), threading.Event()

    def read():
        with selectors.DefaultSelector() as selector:
            for at, client in enumerate(clients):
                selector.register(client.socket, selectors.EVENT_READ, at)
            while not is_done.is_set():
                for key, _ in selector.select(0.1):
                    replies[key.data] += key.fileobj.recv(1 << 20).count(b"\n")

    thread = threading.Thread(target=read)
    thread.start()
    try:
        yield replies
    finally:
        is_done.set()
        thread.join()


def promptly(work):
    start = time.monotonic()
    result = work()
    seconds = time.monotonic() - start
    assert seconds < 2, f"another caller waited {seconds:.1f} s"
    return result


@contextlib.contextmanager
def crowded_by(name, request, connections, times):
    """Checks that the others are answered while one caller repeats a request on each connection."""
    with rejected_chain() as process:
        ana, kew, paris = Client("ana"), Client("kew"), Client("paris")
        clients = [Client(name) for _ in range(connections)]
        with reading(clients) as replies:
            post(clients, request, times)
            promptly(lambda: ana.ask("lock", specimen="s1", field="name"))
            assert promptly(lambda: kew.submit(1, ["s2"], "k")) == "adopted"
            assert promptly(lambda: paris.ask("specimen", specimen="s2"))["name"]["value"] == "k"
            promptly(lambda: Client("paris"))
            yield replies
        assert peak_megabytes(process) < 1000, f"the server took {peak_megabytes(process)} MB"
