# Question Closing Review

An HTTP service where a programming forum's members vote to close or reopen questions.
