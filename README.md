# Hotel rate update outbox

A TCP server that keeps a backlog of hotel rate changes for each sales partner.
