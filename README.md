# Broadcast music usage returns

An HTTP service that combines producers' music lists with stations' airing logs, to report what
was really heard.
